# A yard-sized game, with a choice on all but one face.
path creek 4 using stones
pile pinecones 8
pile acorns 7
pile sticks 6
pile leaves 6
pile berries 5 after creek
storm rain 10

face gather pinecones or walk creek
face gather acorns or gather sticks or walk creek
face gather any then gather any
face gather any or gather 3 any and advance rain
face spill any or advance rain
face advance rain

have 10 pinecones
have 8 acorns
have 5 stones
