id,date,show,role,note,withdrawn
C1,2027-01-02,Pirate Cove,Mate,Enter by the rope ladder,
C2,2027-01-15,Ice Gala,Jester,New lift in the finale,
