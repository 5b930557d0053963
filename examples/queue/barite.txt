submitter: bo@lab.example
wavelength: 1.5406
19.984
20.452
22.795
23.579
24.871
25.841
26.840
28.748
31.533
32.728
32.803
36.172
36.680
38.730
39.100
40.780
41.600
42.590
42.910
43.990
46.990
49.010
