date,agent,reference,status,price,address,apartment,area,bedrooms,description
2026-08-03,Acme Homes,A-101,listed,349000,"12 Maple Street, Riverton",4B,72 m2,2,Sunny corner flat with oak floors and a balcony over the park
2026-08-20,Birch & Co,7702,listed,415000,"3 Orchard Lane, Riverton",,104 m2,3,"Brick cottage with a walled garden, wood stove and workshop"
2026-09-07,Acme Homes,A-101,listed,339000,,,,,
2026-09-14,Birch & Co,7731,listed,345000,"Flat 4b, 12 Maple St., Riverton",,775 sq ft,2,Just in! Park views from the balcony. Oak floors throughout
2026-09-28,Cole Realty,C55,listed,289000,"88 Harbor Road, Eastport",2,64 m2,2,"Converted warehouse with exposed beams, close to the ferry"
2026-10-05,Acme Homes,A-101,withdrawn,,,,,,
2026-10-12,Acme Homes,A-140,listed,299000,"40 Station Square, Riverton",,58 m2,2,"Modern block with lift, concierge and bicycle store. Courtyard side"
2026-10-19,Birch & Co,7702,listed,399000,,,,,
2026-10-26,Birch & Co,7731,withdrawn,,,,,,
2026-11-02,Cole Realty,C61,listed,189000,"5 Mill Court, Riverton",1,31 m2,studio,Compact studio with a fitted kitchen
2026-11-09,Cole Realty,C63,listed,329000,"12 Maple St, Riverton",3B,72 m2,2,Sunny corner flat with oak floors and a balcony over the park
2026-11-16,Dale Estates,D9,listed,312000,"40 Station Sq, Riverton",,59 m2,2,"Modern block with lift, concierge and bicycle store. Top floor"
2026-11-23,Acme Homes,A-166,listed,274000,"17 Saint John's Road, Eastport",,61 m2,2,Victorian terrace with original fireplaces and a south-facing yard
2026-11-30,Cole Realty,C55,withdrawn,,,,,,
2026-11-30,Dale Estates,D14,listed,289000,"88 Harbor Rd #2, Eastport",,65 m2,2,NEW TO MARKET. Loft living by the water
2026-12-07,Dale Estates,D17,listed,610000,"1 Crown Terrace, Riverton",,180 m2,5,Townhouse on four floors with a roof garden
2026-12-14,Acme Homes,A-166,sold,,,,,,
2026-12-21,Birch & Co,7702,listed,385000,,,,,
2027-01-02,Dale Estates,D22,listed,319000,"12 Maple Street, Apt 4-B, Riverton",,73 m2,2,BRAND NEW LISTING! Sunny two-bed with balcony and oak floors
2027-01-05,Birch & Co,7790,listed,335000,"26 Willow Avenue, Riverton",,81 m2,3,Ground floor with a private patio and a new boiler
