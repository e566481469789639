# Cross the creek for the berries, and bring everything in before the rain.
path creek 2 using stones
pile pinecones 5
pile acorns 3
pile berries 3 using stones after creek
storm rain 7

face gather pinecones or walk creek
face gather acorns or walk creek
face gather any
face gather any or gather 3 any and advance rain
face spill any or advance rain
face advance rain

have 8 pinecones
have 5 stones
