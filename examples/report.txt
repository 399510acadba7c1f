Of 12 works by Ada Marsh: 3 owned, 2 might be owned, 7 lacking.
Not recognized, so not counted: line 5. Check before buying.

SHELF
  1: winter tales
      could be Winter Tales | 1958 | Gollancz
      could be Winter Tales | 1960 | Ace
  2: Salt Road vol. I (Pan pbk)
      is The Salt Road, Volume One | 1971 | Pan
  3: The Hollow Year - Digit '72
      is The Hollow Year | 1972 | Digit
  4: Harbor Lights, Faber, 1977
      is Harbour Lights | 1977 | Faber (allowing for spelling)
  5: The Moonstone
      not recognized

OWNED
  The Glass Orchard: whole on line 1
  A Lamp for the Drowned: whole on line 1
  Harbour Lights: whole on line 4

MIGHT OWN
  Mrs Pym's Comet: perhaps whole on line 1
  The Ninth Stair: perhaps whole on line 1

LACKING
  Frost Fair
  The Beekeeper's Widow
  Low Water
  An Inventory of Keys
  The Last Ferry
  The Salt Road: part 1 of 2 on line 2
  The Hollow Year: abridged on line 3

SUGGESTED
  1. The Ada Marsh Omnibus | 1990 | Penguin
      adds An Inventory of Keys
      adds Frost Fair
      adds The Beekeeper's Widow
      adds Low Water
      adds The Hollow Year
  2. The Salt Road, Volume Two | 1971 | Pan
      adds The Salt Road [part 2 of 2], which completes it
  This fills 6 of 7 gaps.
  Not in stock in full:
      The Last Ferry
