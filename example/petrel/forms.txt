form: arrival notice
vessel: Petrel
arrival: 2027-01-20
departure: 2027-01-27
skipper: Maëlle Roux
people aboard: 1
animals aboard: no
last port: Funchal
cargo: none

port: Funchal
country: Portugal
left: 2027-01-04

form: crew list
vessel: Petrel
people aboard: 1
person: Maëlle Roux
date of birth: 1991-07-30
nationality: French

form: passport
person: Maëlle Roux
date of birth: 1991-07-30
nationality: French
issued: 2020-02-11
expires: 2030-02-10

form: registration
vessel: Petrel
issued: 2015-05-01
expires: never

form: port clearance
vessel: Petrel
last port: Funchal
issued: 2027-01-04
