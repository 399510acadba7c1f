winter tales
Salt Road vol. I (Pan pbk)
The Hollow Year - Digit '72
Harbor Lights, Faber, 1977  // a present from Tom
The Moonstone
