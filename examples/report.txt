RUNNING ORDER
Start     Length  Item                Change
18:00:00   14:00  news-1
18:14:00    1:00  break-1
18:14:00    1:00    C1 Harbor Bank
18:15:00   44:45  news-2              3:45 long
18:59:45    1:30  break-2             3:45 late
18:59:45    0:30    C2 Lakeside Ford
19:00:45    0:30    C4 City Dental
19:01:15    0:00  promo               dropped
19:01:15   28:45  quiz                2:45 late, 0:45 cut by the join
19:30:00    0:00  break-3             lost to the join
19:30:00    0:00  trailer             dropped
19:30:00    0:00  network             network join
19:30:00   40:00  drama
20:10:00    1:30  break-4
20:10:00    0:30    C6 State Fair
20:10:30    0:30    C5 Mattress Barn  moved from break-3

ADVERTISING BY HOUR
Hour   Booked  After overrun  After moves  Limit
18:00    2:30           1:15         1:15   2:30
19:00    0:30           1:15         0:45   0:45
20:00    0:30           0:30         1:00   2:30

ADVERTISING BY PROGRAM
Program  Booked  After overrun  After moves  Limit
News       2:30           2:30         2:00   2:30
Quiz       0:30           0:00         0:00   1:00
Drama      0:30           0:30         1:00   1:30

MOVED
Commercial  Advertiser     From     To       At        Why
C5          Mattress Barn  break-3  break-4  20:10:30  cut by a network join

OWED
Commercial  Advertiser   Length  Window                Why
C3          Joe's Diner  0:30    17:00:00 to 19:00:00  outside its window
