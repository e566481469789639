# The rules of the board game Orchard, with a few spares.
pile apples 10
pile pears 10
pile plums 10
pile cherries 10
storm raven 9

face gather apples
face gather pears
face gather plums
face gather cherries
face gather any then gather any
face advance raven

have 12 apples
have 11 pears
