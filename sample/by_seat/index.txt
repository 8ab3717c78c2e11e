Index of the debate, 2027-01-07
Meeting languages: sme, nob, sma

Item: 1/27 Reindeer grazing
  From      To        Time  Entry         Who         Spoken  Interpreted                     Unavailable
  09:00:00  09:00:20  0:20  chair         Tom Nilsen  nob     sme, sma                        -
  09:00:30  09:06:05  5:35  speech 1      Máret Sara  sme     nob (part), sma via nob (part)  nob 0:20, sma 0:20
  09:06:05  09:07:10  1:05  reply 2 to 1  Nils Utsi   nob     sme (part), sma                 sme 0:03
  09:07:20  09:08:25  1:05  reply 3 to 1  Máret Sara  sme     nob (part), sma via nob (part)  nob 0:02, sma 0:02

Item: 2/27 Language funding
  From      To        Time  Entry         Who         Spoken  Interpreted                     Unavailable
  09:09:15  09:12:45  3:30  speech 4      Åsa Joma    sma     sme via nob (part), nob         sme 0:10

Unavailable passages
  From      To        Time  Language  Entry         Who         Why
  09:03:10  09:03:30  0:20  nob       speech 1      Máret Sara  no interpreter was on
  09:03:10  09:03:30  0:20  sma       speech 1      Máret Sara  relay from nob, which had no chain from the floor
  09:06:05  09:06:08  0:03  sme       reply 2 to 1  Nils Utsi   no interpreter was on
  09:07:20  09:07:22  0:02  nob       reply 3 to 1  Máret Sara  no interpreter was on
  09:07:20  09:07:22  0:02  sma       reply 3 to 1  Máret Sara  relay from nob, which had no chain from the floor
  09:09:15  09:09:25  0:10  sme       speech 4      Åsa Joma    no interpreter was on

Speaking times
  Who         Speeches  Replies  Time  As chair
  Tom Nilsen         0        0  0:00      0:20
  Máret Sara         1        1  6:40      0:00
  Nils Utsi          0        1  1:05      0:00
  Åsa Joma           1        0  3:30      0:00

To check
  From      To        Who    What
  09:07:10  09:07:20  mic L  on, but nobody's, so not counted
