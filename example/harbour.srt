1
00:00:04,000 --> 00:00:06,500
The boats are late.

2
00:00:08,000 --> 00:00:16,000
Nobody has seen them since the storm, and the radio has been silent all day. We should have asked Dr. Aalto about the tides.

3
00:01:01,000 --> 00:01:03,000
<i>Light the lamp.</i>

4
00:01:03,500 --> 00:01:05,000
- Did you hear that?
- Only the wind.

5
00:09:58,000 --> 00:10:02,000
Come inside now, the rain is getting worse.

6
00:17:30,000 --> 00:17:33,000
There! A sail!
