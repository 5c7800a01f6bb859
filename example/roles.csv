show,role,lapse_days
Pirate Cove,Captain,30
Pirate Cove,Mate,30
Pirate Cove,Stowaway,30
Ice Gala,Queen,21
Ice Gala,Jester,21
