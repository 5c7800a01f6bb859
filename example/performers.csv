performer,show,role
Ana,Pirate Cove,Captain
Ben,Pirate Cove,Captain
Ben,Pirate Cove,Mate
Cy,Pirate Cove,Mate
Dee,Pirate Cove,Stowaway
Eli,Pirate Cove,Stowaway
Fay,Ice Gala,Queen
Gus,Ice Gala,Queen
Hal,Ice Gala,Jester
Eli,Ice Gala,Jester
