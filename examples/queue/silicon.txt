submitter: ann@lab.example
wavelength: 1.5406
28.442
38.184  # an impurity
47.303
56.122
69.130
76.376
88.030
94.953
106.709
114.092
127.546
136.895
