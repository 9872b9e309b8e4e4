return,date,shop,title,copies
R-7,2026-10-20,Fox & Page,Night Ferry,3
R-8,2026-11-05,Owl Books,Salt Roads,10
R-9,2026-12-10,Fox & Page,Night Ferry,2
R-9,2026-12-10,Fox & Page,Salt Roads,1
