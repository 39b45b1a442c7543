date,2027-03-25
security_id,ticker,venue,name
US1,ZEN,XNYS,Zenith
US2,BOLT,XNAS,Bolt
end,2
