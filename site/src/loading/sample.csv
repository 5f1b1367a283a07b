date,claimant,category,merchant,amount,guests,nights,note
2026-12-01,Ana Ruiz,Dinner,Trattoria Luca,248.00,Ben Okafor; Priya Nair; Tom Hale,,Kickoff dinner with Tom from Northwind
2026-12-01,Ben Okafor,Dinner,TRATTORIA LUCA,248.00,Ana Ruiz; Priya Nair; Tom Hale,,Client dinner
2026-12-02,Marek Novak,Equipment,Circuit Depot,389.00,,,Monitor
2026-12-02,Marek Novak,Equipment,Circuit Depot,274.50,,,Monitor arm and dock
2026-12-03,Priya Nair,Breakfast,Gate 12 Bakery,18.40,,,Early flight to Denver
2026-12-03,Priya Nair,Lunch,Green Fork,26.75,,,
2026-12-03,Sofia Lindqvist,Dinner,Ember & Oak,97.01,Priya Nair,,Dinner after the site visit
2026-12-03,Priya Nair,Hotel,The Larimer,378.00,,2,Denver site visit
2026-12-03,Sofia Lindqvist,Hotel,Grand Union Hotel,529.00,,2,The Larimer was full
2026-12-05,Sofia Lindqvist,Taxi,Mile High Cabs,54.20,,,Hotel to airport
2026-12-07,Ben Okafor,Lunch,Noodle Bar,43.50,Marek Novak,,Sprint planning
2026-12-08,Ana Ruiz,Software,Chartwell,144.00,,,Annual license
2026-12-09,Ben Okafor,Printing,Inkwell Print,420.00,,,Trade show banners
2026-12-10,Ben Okafor,Printing,Inkwell Print,395.00,,,"Trade show banners, second batch"
2026-12-10,Marek Novak,Train,Lakeshore Rail,86.00,,,Round trip to Milwaukee
2026-12-10,Marek Novak,Lunch,Third Ward Deli,16.80,,,
2026-12-11,Sofia Lindqvist,Dinner,Maison Bleue,112.30,,,Worked late on the Northwind bid
2026-12-14,Ana Ruiz,Hotel,Harbor Inn,555.00,,3,Boston trade show
2026-12-14,Ana Ruiz,Dinner,Union Oyster Bar,58.25,,,
2026-12-15,Ben Okafor,Lunch,Expo Kitchen,69.00,Ana Ruiz; Grace Wu,,Lunch with Grace from Fabrikam
2026-12-15,Ana Ruiz,Dinner,The Salt House,171.00,Ben Okafor; Grace Wu,,Fabrikam renewal
2026-12-16,Ben Okafor,Coffee,Beacon Roasters,7.60,,,
2026-12-17,Priya Nair,Books,Page One,62.95,,,Two books on forecasting
2026-12-18,Marek Novak,Lunch,Casa Verde,187.52,Ana Ruiz; Ben Okafor; Priya Nair; Sofia Lindqvist,,Year-end team lunch
