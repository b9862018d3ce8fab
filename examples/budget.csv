year starting July,Budget
2022/23,1150000
2023/24,1200000
