form: arrival notice
vessel: Sea Wren
arrival: 2027-02-01
departure: 2027-02-20
skipper: Ann Lee
people aboard: 2
animals aboard: yes
last port: Mindelo

port: Mindelo
country: Cape Verde
left: 2027-01-05

cargo: flare gun
goods:
