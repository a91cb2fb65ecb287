# Two colluding offices vote on both sides of a partition, so Ada's mill is sold twice.
office north 3
office south 3
colluder harbor 2
colluder ridge 2
parcel mill ada
parcel orchard dev

transfer orchard from dev to eve at north
rounds 2
partition north harbor ridge | south harbor ridge
transfer mill from ada to bo at north
transfer mill from ada to cy at south
rounds 2
