Exposure by country, sector and buyer                             Page 1
Transaction                                               Exposure (EUR)
------------------------------------------------------------------------

Country: Brazil
  Sector: Mining
    Buyer: Minas Serra Azul SA
      Conveyor systems, buyer credit, 8
        years                                              18,250,000.00
      Two ore crushers with spare parts,
        installation and three years of
        training on site [1]                                6,400,500.25
      Less: share reinsured                                -4,930,100.05
    Buyer total: Minas Serra Azul SA ..................... 19,720,400.20
  Sector total: Mining ................................... 19,720,400.20

  Sector: Power
    Buyer: Eólica do Nordeste Ltda
      Wind turbines, phase 1                               42,100,000.00
      Wind turbines, phase 2                               38,750,000.00
Carried forward ......................................... 100,570,400.20
--------
[1] Cover is suspended for new drawings until the tailings dam has been
    inspected.
Exposure by country, sector and buyer                             Page 2
Transaction                                               Exposure (EUR)
------------------------------------------------------------------------
Brought forward ......................................... 100,570,400.20
Country: Brazil (continued)
  Sector: Power (continued)
    Buyer: Eólica do Nordeste Ltda (continued)
      Grid connection                                       9,123,456.78
      Blade transport                                         480,000.00
      Maintenance contract                                  1,337,000.50
      Performance bond                                      2,100,000.00
    Buyer total: Eólica do Nordeste Ltda ................. 93,890,457.28
  Sector total: Power .................................... 93,890,457.28
Country total: Brazil ................................... 113,610,857.48

Country: Côte d'Ivoire
  Sector: Ports
    Buyer: Terminal d'Abidjan Sud
      Four container cranes [2] [3]                        27,600,000.00
Carried forward ......................................... 141,210,857.48
--------
[2] Guaranteed by the Ministry of Finance.
[3] Rescheduled in March. The first repayment now falls due 24 months
    after the last crane is accepted.
Exposure by country, sector and buyer                             Page 3
Transaction                                               Exposure (EUR)
------------------------------------------------------------------------
Brought forward ......................................... 141,210,857.48
Country: Côte d'Ivoire (continued)
  Sector: Ports (continued)
    Buyer: Terminal d'Abidjan Sud (continued)
      Dredging                                              5,050,000.99
    Buyer total: Terminal d'Abidjan Sud .................. 32,650,000.99
  Sector total: Ports .................................... 32,650,000.99

  Sector: Water
    Buyer: Eaux de la Lagune
      Treatment plant                                      11,900,000.00
      Pumping stations                                      3,275,000.00
    Buyer total: Eaux de la Lagune ....................... 15,175,000.00
  Sector total: Water .................................... 15,175,000.00
Country total: Côte d'Ivoire ............................. 47,825,000.99

Carried forward ......................................... 161,435,858.47




Exposure by country, sector and buyer                             Page 4
Transaction                                               Exposure (EUR)
------------------------------------------------------------------------
Brought forward ......................................... 161,435,858.47
Country: Viet Nam
  Sector: Textiles
    Buyer: Song Hong Weaving JSC
      Air-jet looms                                           874,250.10
      Dyeing line [4]                                         451,000.00
    Buyer total: Song Hong Weaving JSC .................... 1,325,250.10
  Sector total: Textiles .................................. 1,325,250.10
Country total: Viet Nam ................................... 1,325,250.10

Report total ............................................ 162,761,108.57








--------
[4] Two instalments are overdue.
