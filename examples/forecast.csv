date,time,calls
2027-01-11,08:00,22
2027-01-11,08:30,38
2027-01-11,09:00,61
2027-01-11,09:30,84
2027-01-11,10:00,102
2027-01-11,10:30,110
2027-01-11,11:00,104
2027-01-11,11:30,91
2027-01-11,12:00,74
2027-01-11,12:30,66
2027-01-11,13:00,70
2027-01-11,13:30,81
2027-01-11,14:00,88
2027-01-11,14:30,83
2027-01-11,15:00,72
2027-01-11,15:30,58
2027-01-11,16:00,43
2027-01-11,16:30,29
