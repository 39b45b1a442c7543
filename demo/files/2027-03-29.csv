date,2027-03-29
security_id,ticker,venue,name
US1,ZEN,XNYS,Zenith
end,1
