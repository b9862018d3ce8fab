week,Visits
2023-W26,3628
2023-W27,3772
2023-W28,3717
2023-W29,3483
2023-W30,3593
2023-W31,3709
2023-W32,3646
2023-W33,3736
2023-W34,3735
2023-W35,3500
2023-W36,3814
2023-W37,3555
2023-W38,3840
2023-W39,3788
2023-W40,4000
2023-W41,3903
2023-W42,3951
2023-W43,4291
2023-W44,4236
2023-W45,4344
2023-W46,4421
2023-W47,4452
2023-W48,4478
2023-W49,4664
2023-W50,4472
2023-W51,4564
2023-W52,4816
2024-W01,4603
2024-W02,4824
2024-W03,4779
2024-W04,4973
2024-W05,4606
2024-W06,4939
2024-W07,4981
2024-W08,4596
2024-W09,4617
2024-W10,4887
2024-W11,4758
2024-W12,4426
2024-W13,4503
2024-W14,4687
2024-W15,4238
2024-W16,4291
2024-W17,4325
2024-W18,4315
2024-W19,4307
2024-W20,4065
2024-W21,4163
2024-W22,3949
2024-W23,3870
2024-W24,3983
2024-W25,3853
2024-W26,3740
2024-W27,3542
