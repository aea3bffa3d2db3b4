Brazil	Mining	Minas Serra Azul SA	Conveyor systems, buyer credit, 8 years	1825000000
Brazil	Mining	Minas Serra Azul SA	Two ore crushers with spare parts, installation and three years of training on site	640050025	Cover is suspended for new drawings until the tailings dam has been inspected.
Brazil	Mining	Minas Serra Azul SA	Less: share reinsured	-493010005
Brazil	Power	Eólica do Nordeste Ltda	Wind turbines, phase 1	4210000000
Brazil	Power	Eólica do Nordeste Ltda	Wind turbines, phase 2	3875000000
Brazil	Power	Eólica do Nordeste Ltda	Grid connection	912345678
Brazil	Power	Eólica do Nordeste Ltda	Blade transport	48000000
Brazil	Power	Eólica do Nordeste Ltda	Maintenance contract	133700050
Brazil	Power	Eólica do Nordeste Ltda	Performance bond	210000000
Côte d'Ivoire	Ports	Terminal d'Abidjan Sud	Four container cranes	2760000000	Guaranteed by the Ministry of Finance.	Rescheduled in March. The first repayment now falls due 24 months after the last crane is accepted.
Côte d'Ivoire	Ports	Terminal d'Abidjan Sud	Dredging	505000099
Côte d'Ivoire	Water	Eaux de la Lagune	Treatment plant	1190000000
Côte d'Ivoire	Water	Eaux de la Lagune	Pumping stations	327500000
Viet Nam	Textiles	Song Hong Weaving JSC	Air-jet looms	87425010
Viet Nam	Textiles	Song Hong Weaving JSC	Dyeing line	45100000	Two instalments are overdue.
