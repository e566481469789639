# The simplest kind of game: four piles, and a storm six chalk steps away.
pile pinecones 4
pile acorns 4
pile sticks 4
pile pebbles 4
storm rain 6

face gather pinecones
face gather acorns
face gather sticks
face gather pebbles
face gather any
face advance rain

have 6 pinecones
have 5 acorns
