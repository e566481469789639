# The yard game with larger piles and a second storm.
path creek 4 using stones
pile pinecones 10
pile acorns 9
pile sticks 8
pile leaves 7
pile berries 6 after creek
storm rain 10
storm wind 4

face gather pinecones or walk creek
face gather acorns or gather sticks or walk creek
face gather any then gather any
face gather any or gather 3 any and advance rain
face spill any or advance rain
face advance any
