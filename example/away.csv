performer,from,to
Dee,2027-01-16,2027-01-18
