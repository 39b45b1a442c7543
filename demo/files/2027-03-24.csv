date,2027-03-24
security_id,ticker,venue,name
US1,ACME,XNYS,"Acme, Inc."
US2,BOLT,XNAS,Bolt
end,2
