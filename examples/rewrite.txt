# Harbor helps north make a sale final, and then helps south build a history without it. It never
# votes twice at one height, but its first vote for south has to span its last one for north.
office north 1
office south 1
colluder harbor 1
parcel mill ada

partition north harbor | south
transfer mill from ada to bo at north
rounds 2
partition north | south harbor
transfer mill from ada to cy at south
rounds 2
