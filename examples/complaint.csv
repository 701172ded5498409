id,ticket,channel,time,sender,role,reply_to,text
e1,4711,email,2027-01-04T08:12:00Z,Maya Okafor,customer,,My espresso machine arrived with a cracked water tank. Can you send a replacement?
e2,4711,email,2027-01-04T08:12:05Z,Help desk,auto,e1,We got your request and will reply within one working day.
e3,4711,email,2027-01-04T09:40:00Z,Tom Berg,agent,e1,I'm sorry about that! Could you send a photo and the serial number?
e4,4711,email,2027-01-04T10:02:00Z,Maya Okafor,customer,e3,Photo attached. Where do I find the serial number?
e5,4711,email,2027-01-04T10:20:00Z,Tom Berg,agent,e4,It's on the sticker under the drip tray.
e6,4711,email,2027-01-04T10:31:00Z,Maya Okafor,customer,e5,Found it: EM-220-88341.
e7,4711,email,2027-01-04T11:05:00Z,Tom Berg,agent,e6,Thanks. Is the delivery address the same as before?
e8,4711,email,2027-01-04T11:48:00Z,Maya Okafor,customer,e7,"Yes, the same address. When will the new tank ship?"
e9,4711,email,2027-01-04T13:15:00Z,Maya Okafor,customer,e7,"One more thing: my card statement shows two charges of €349 for this order, on 28 and 29 December. I only ordered one machine. Can you refund the second charge before my bill is due on Friday?"
e10,4711,email,2027-01-04T14:30:00Z,Tom Berg,note,e9,Looks like a real double charge. Passing this to billing.
b1,4790,email,2027-01-04T14:15:00+01:00,Maya Okafor,customer,,"One more thing: my card statement shows two charges of €349 for this order, on 28 and 29 December.
I only ordered one machine. Can you refund the second charge before my bill is due on Friday?"
e10,4790,email,2027-01-04T14:30:00Z,Tom Berg,note,b1,Looks like a real double charge. Passing this to billing.
b2,4790,email,2027-01-05T15:10:00Z,Priya Nair,note,e10,Refund approved. Can whoever owns the ticket tell her?
c1,4802,chat,2027-01-05T09:03:00Z,Maya Okafor,customer,,Hello? Is it safe to use the machine with the cracked tank in the meantime?
e11,4711,email,2027-01-05T09:06:00Z,Tom Berg,agent,e8,The new tank ships today and should reach you on Thursday.
c2,4802,chat,2027-01-05T09:08:00Z,Lena Fischer,agent,c1,Please don't: water could reach the heater.
c3,4802,chat,2027-01-05T09:09:00Z,Maya Okafor,customer,c2,I already ran it once. Is it damaged?
c4,4802,chat,2027-01-05T09:10:00Z,Lena Fischer,agent,c3,Was there any water under it afterwards?
c5,4802,chat,2027-01-05T09:11:00Z,Maya Okafor,customer,c4,Just a few drops.
c6,4802,chat,2027-01-05T09:12:00Z,Lena Fischer,agent,c5,Does the power light still come on?
c7,4802,chat,2027-01-05T09:12:00Z,Maya Okafor,customer,c6,It does.
c8,4802,chat,2027-01-05T09:14:00Z,Lena Fischer,agent,c7,Then it's fine. Let it dry for a day.
c9,4802,chat,2027-01-05T09:16:00Z,Maya Okafor,customer,c8,Will this affect my warranty?
c1,4711,chat,2027-01-05T09:03:00Z,Maya Okafor,customer,,Hello? Is it safe to use the machine with the cracked tank in the meantime?
e12,4711,email,2027-01-06T08:20:00Z,Maya Okafor,customer,e11,Could I have a tracking number?
e13,4711,email,2027-01-06T08:45:00Z,Maya Okafor,customer,e9,Is there any news about the double charge?
e14,4711,email,2027-01-06T08:45:04Z,Help desk,auto,e13,Your ticket has been merged. We'll be in touch.
e15,4711,email,2027-01-06T11:30:00Z,Tom Berg,agent,e12,Here you go: DHL 00340434161094.
