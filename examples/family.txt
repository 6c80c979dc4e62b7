Rose & Albert Hale | married 1948
  Margaret | 1950
    Daniel | 1975
      Isla | 2006
      Finn | 2009
    Zoë | 1978
      Maya | 2012
  Thomas | 1953
  Eleanor Hale-Okafor | 1957
    Chidi | 1984
    Ada | 1986
      Theo | 2017
      Nkechi | 2020
    Sam | 1991
