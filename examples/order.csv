id,ticket,channel,time,sender,role,reply_to,text
m1,7,email,2027-01-04T09:00:00Z,Jo,customer,,Where is my order?
m2,7,email,2027-01-04T09:20:00Z,Sam,agent,m1,It ships today.
m3,7,email,2027-01-04T10:00:00Z,Jo,customer,m2,Why was I charged twice?
m3,8,email,2027-01-04T10:00:00Z,Jo,customer,m2,Why was I charged twice?
m4,8,email,2027-01-04T10:30:00Z,Sam,note,m3,Billing should look at this.
