date,name
2024-05-06,Early May bank holiday
2024-05-27,Spring bank holiday
