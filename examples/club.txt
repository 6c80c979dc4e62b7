Riverside Makerspace | founded 2011
  The garage years | 2011–2014
    First soldering night
    A borrowed lathe
    Ten members
  The old bakery | 2015–2021
    Laser cutter arrives | 2016
    Repair café
      1,000th repair | 2019
    Face shields | 4,200 made in 2020
  The boathouse | since 2022
    Textiles corner
    Youth robotics
      Regional champions | 2024
      Second team
    Pottery kiln
    300 members | 2026
