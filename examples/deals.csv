deal,date,stage,amount
acme,2026-01-05,Lead,1000
acme,2026-01-10,Demo,
acme,2026-01-15,Won,
bolt,2026-01-12,Lead,2000
bolt,2026-01-20,Lost,
core,2026-02-02,Lead,3000
core,2026-02-06,Demo,
core,2026-02-22,Won,
dune,2026-02-09,Lead,4000
dune,2026-02-12,Demo,
dune,2026-02-19,Lost,
echo,2026-03-01,Lead,500
echo,2026-03-10,Demo,
