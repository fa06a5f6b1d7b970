form: crew list
vessel: Sea Wren
people aboard: 2

person: Ann Lee
date of birth: 1979-04-12
nationality: British

person: João Reis
date of birth: 1988-11-03
nationality: Portuguese
