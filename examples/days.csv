date,works,link,homes
2027-01-01,50000,7000,
2027-01-02,51000,7980,970
2027-01-03,52500,8980,990
