id,date,kind,status,performer,show,role,changes
1,2026-12-01,rehearsal,completed,Eli,Pirate Cove,Stowaway,all
2,2026-12-12,rehearsal,completed,Ana,Pirate Cove,Captain,all
3,2026-12-12,rehearsal,completed,Ben,Pirate Cove,Captain,all
4,2026-12-12,rehearsal,completed,Cy,Pirate Cove,Mate,all
5,2026-12-12,rehearsal,completed,Dee,Pirate Cove,Stowaway,all
6,2026-12-21,rehearsal,completed,Fay,Ice Gala,Queen,all
7,2026-12-21,rehearsal,completed,Gus,Ice Gala,Queen,all
8,2026-12-30,rehearsal,completed,Hal,Ice Gala,Jester,all
9,2026-12-30,rehearsal,completed,Eli,Ice Gala,Jester,C2
10,2027-01-02,rehearsal,completed,Ben,Pirate Cove,Mate,C1
11,2027-01-02,rehearsal,canceled,Cy,Pirate Cove,Mate,C1
12,2027-01-03,performance,completed,Ana,Pirate Cove,Captain,
13,2027-01-03,performance,completed,Ben,Pirate Cove,Mate,
14,2027-01-03,performance,completed,Dee,Pirate Cove,Stowaway,
15,2027-01-04,performance,completed,Eli,Pirate Cove,Stowaway,
16,2027-01-04,performance,completed,Fay,Ice Gala,Queen,
17,2027-01-04,performance,completed,Hal,Ice Gala,Jester,
