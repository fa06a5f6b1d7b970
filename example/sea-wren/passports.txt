form: passport
person: Ann Lee
date of birth: 1979-12-04
nationality: British
issued: 2021-06-01
expires: 2031-06-01

form: passport
person: JOÃO REIS
date of birth: 1988-11-03
nationality: Portuguese
issued: 2022-05-10
expires: 2027-05-10
