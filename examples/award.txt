# After a double sale, an inquiry expels the colluders, and a court awards the mill to Cy.
office north 3
office south 3
colluder harbor 2
colluder ridge 2
parcel mill ada
parcel orchard dev

transfer orchard from dev to eve at north
rounds 2
partition north harbor ridge | south harbor ridge
transfer mill from ada to bo at north
transfer mill from ada to cy at south
rounds 2

inquiry
heal
transfer mill from bo to fay at south  # Refused, since the mill has no owner yet.
award mill to cy at north
rounds 2
