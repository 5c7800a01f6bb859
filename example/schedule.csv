date,start,end,show,role,performer
2027-01-09,11:00,11:30,Pirate Cove,Captain,Ana
2027-01-09,11:00,11:30,Pirate Cove,Mate,Ben
2027-01-09,11:00,11:30,Pirate Cove,Stowaway,Dee
2027-01-09,15:00,15:45,Ice Gala,Queen,Fay
2027-01-09,15:00,15:45,Ice Gala,Jester,Hal
2027-01-10,11:00,11:30,Pirate Cove,Captain,Ana
2027-01-10,11:00,11:30,Pirate Cove,Mate,Ben
2027-01-10,11:00,11:30,Pirate Cove,Stowaway,Dee
2027-01-10,15:00,15:45,Ice Gala,Queen,Fay
2027-01-10,15:00,15:45,Ice Gala,Jester,Hal
2027-01-16,11:00,11:30,Pirate Cove,Captain,Ana
2027-01-16,11:00,11:30,Pirate Cove,Mate,Ben
2027-01-16,11:00,11:30,Pirate Cove,Stowaway,Dee
2027-01-16,15:00,15:45,Ice Gala,Queen,Fay
2027-01-16,15:00,15:45,Ice Gala,Jester,Hal
2027-01-17,11:00,11:30,Pirate Cove,Captain,Ana
2027-01-17,11:00,11:30,Pirate Cove,Mate,Ben
2027-01-17,11:00,11:30,Pirate Cove,Stowaway,Dee
2027-01-17,15:00,15:45,Ice Gala,Queen,Fay
2027-01-17,15:00,15:45,Ice Gala,Jester,Hal
