date,2027-03-30
security_id,ticker,venue,name
US1,ZEN,XNYS,Zenith
US3,ACME,XNYS,Acme Mining
end,2
