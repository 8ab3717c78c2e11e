Index of the debate, 2027-01-07
Meeting languages: sme, nob, sma

Item: 1/27 Reindeer grazing
  From      To        Time  Entry              Who         Spoken  Interpreted       Unavailable
  09:00:00  09:00:30  0:30  chair              Tom Nilsen  nob     sme, sma via sme  -
  09:00:30  09:06:00  5:10  speech 1           Máret Sara  sme     nob, sma via nob  -
  09:02:00  09:02:15  0:15  interruption in 1  Tom Nilsen  nob     sma               sme all
  09:06:10  09:07:20  1:10  reply 2 to 1       Nils Utsi   nob     sme, sma via sme  -
  09:07:25  09:08:25  1:00  reply 3 to 1       Máret Sara  sme     nob, sma via nob  -

Item: 2/27 Language funding
  From      To        Time  Entry              Who         Spoken  Interpreted       Unavailable
  09:09:00  09:09:12  0:12  chair              Tom Nilsen  nob     sme, sma via sme  -
  09:09:15  09:12:45  3:30  speech 4           Åsa Joma    sma     sme               nob all

Unavailable passages
  From      To        Time  Language  Entry              Who         Why
  09:02:00  09:02:15  0:15  sme       interruption in 1  Tom Nilsen  no interpreter was on
  09:09:15  09:12:45  3:30  nob       speech 4           Åsa Joma    no interpreter was on

Speaking times
  Who         Speeches  Replies  Time  As chair
  Tom Nilsen         0        0  0:00      0:57
  Máret Sara         1        1  6:10      0:00
  Nils Utsi          0        1  1:10      0:00
  Åsa Joma           1        0  3:30      0:00

To check
  From      To        Who         What
  09:00:30  09:00:45  Tom Nilsen  taken as left on, but the chair may have been speaking
  09:07:20  09:08:10  Nils Utsi   microphone on without the floor, so not counted
