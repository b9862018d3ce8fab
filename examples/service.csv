month,Wait,Staff
2023-07,8.1,48
2023-08,8.8,47
2023-09,9.6,47
2023-10,9.7,48
2023-11,9.6,48
2023-12,10.1,49
2024-01,10.4,50
2024-02,10.8,50
2024-03,11.3,49
2024-04,11.4,48
2024-05,12.0,48
2024-06,12.0,47
