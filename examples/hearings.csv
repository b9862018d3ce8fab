week,Hearings
2024-W18,90
2024-W19,80
2024-W20,110
2024-W21,120
2024-W22,100
2024-W23,100
2024-W24,110
2024-W25,120
2024-W26,130
