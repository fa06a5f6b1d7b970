form: registration
vessel: Sea Wren
number: SSR 123456
issued: 2024-03-01
expires: 2029-03-01

form: port clearance
vessel: Sea Wren
last port: Mindelo
issued: 2027-01-05
