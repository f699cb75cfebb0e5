date,dawn,sunset
2027-02-08,05:48,17:03
2027-02-09,05:46,17:05
2027-02-10,05:45,17:07
2027-02-11,05:43,17:08
2027-02-12,05:41,17:10
2027-02-13,05:40,17:12
2027-02-14,05:38,17:14
2027-02-15,05:36,17:15
2027-02-16,05:34,17:17
2027-02-17,05:33,17:19
2027-02-18,05:31,17:21
2027-02-19,05:29,17:23
2027-02-20,05:27,17:24
2027-02-21,05:25,17:26
2027-02-22,05:23,17:28
2027-02-23,05:22,17:30
2027-02-24,05:20,17:31
2027-02-25,05:18,17:33
2027-02-26,05:16,17:35
2027-02-27,05:14,17:37
2027-02-28,05:12,17:39
2027-03-01,05:10,17:40
2027-03-02,05:07,17:42
2027-03-03,05:05,17:44
2027-03-04,05:03,17:46
2027-03-05,05:01,17:48
2027-03-06,04:59,17:49
2027-03-07,04:57,17:51
2027-03-08,04:55,17:53
2027-03-09,04:52,17:55
2027-03-10,04:50,17:56
