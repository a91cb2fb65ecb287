# Everyone is honest. Ada tries to sell the mill on both sides of a partition, but only the side
# with two-thirds can make anything final. When the network heals, the second sale is refused.
office north 3
office east 2
office west 2
office south 3
parcel mill ada
parcel orchard dev

rounds 2
partition north east west | south
transfer mill from ada to bo at north
transfer mill from ada to cy at south
transfer orchard from dev to eve at south
rounds 3
heal
rounds 2
