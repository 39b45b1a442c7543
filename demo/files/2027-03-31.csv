date,2027-03-31
security_id,ticker,venue,name
US1,ZEN,XNYS,Zenith
US3,ACME,XNYS,Acme Mining
US4,BOLT,XNAS,Bolt Energy
US5,ZEN,XNAS,Zen Foods
end,4
