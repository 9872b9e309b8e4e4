invoice,date,shop,title,copies,list_price,discount,terms,return_by
I-101,2026-01-12,Owl Books,Salt Roads,2,18.00,40,returnable,2026-07-12
I-140,2026-06-02,Owl Books,Salt Roads,4,18.00,50,returnable,2026-12-02
I-140,2026-06-02,Owl Books,Salt Roads,1,18.00,50,free,
I-155,2026-07-20,Fox & Page,Night Ferry,5,12.99,70,final,
I-171,2026-09-15,Owl Books,Salt Roads,3,20.00,40,returnable,2027-03-15
I-180,2026-10-01,Fox & Page,Night Ferry,4,12.99,42.5,returnable,2027-04-01
