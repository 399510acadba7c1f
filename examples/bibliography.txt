// An invented author, with most of the troubles that real ones have.
author: Ada Marsh

work: The Glass Orchard
work: A Lamp for the Drowned
  also: Sea Light
work: Mrs Pym's Comet
work: The Ninth Stair
work: Frost Fair
work: The Beekeeper's Widow
work: Low Water
work: An Inventory of Keys
work: The Last Ferry
work: The Salt Road
  also: Caravan of Doom
work: The Hollow Year
work: Harbour Lights

edition: Winter Tales | 1958 | Gollancz
  contains: The Glass Orchard
  contains: A Lamp for the Drowned
  contains: Mrs Pym's Comet

// The American edition swapped one story and renamed another.
edition: Winter Tales | 1960 | Ace
  contains: The Glass Orchard
  contains: Sea Light
  contains: The Ninth Stair

edition: The Glass Orchard and Other Stories | 1974 | Penguin
  includes: Winter Tales | 1958 | Gollancz
  stock: 2

edition: Frost Fair | 1966 | Gollancz
  contains: Frost Fair
  contains: The Beekeeper's Widow
  contains: Low Water
  stock: 1

edition: The Salt Road | 1961 | Gollancz
  contains: The Salt Road

edition: Caravan of Doom | 1963 | Ace
  contains: The Salt Road [abridged]
  stock: 1

edition: The Salt Road, Volume One | 1971 | Pan
  contains: The Salt Road [part 1 of 2]
  stock: 1

edition: The Salt Road, Volume Two | 1971 | Pan
  contains: The Salt Road [part 2 of 2]
  stock: 1

edition: The Hollow Year | 1969 | Gollancz
  contains: The Hollow Year

edition: The Hollow Year | 1972 | Digit
  contains: The Hollow Year [abridged]

edition: Harbour Lights | 1977 | Faber
  contains: Harbour Lights

edition: Late Stories | 1983 | Faber
  contains: Low Water
  contains: An Inventory of Keys

edition: The Ada Marsh Omnibus | 1990 | Penguin
  includes: Frost Fair | 1966 | Gollancz
  includes: The Hollow Year | 1969 | Gollancz
  contains: An Inventory of Keys
  stock: 1
