submitter: ann@lab.example
wavelength: 1.5406
20.860
26.640
36.544
39.465
40.300
42.450
45.793
50.139
50.622
54.875
55.325
57.235
59.960
64.036
65.786
67.744
68.144
68.318
73.468
75.660
77.675
79.884
80.047
81.173
81.491
83.840
