policy,written,term_months,premium_cents,method
P1001,2025-07-08,12,306132,daily
P1002,2025-07-24,12,601605,24ths
P1003,2025-07-05,12,277309,rule of 78
P1004,2025-08-01,12,301716,daily
P1005,2025-08-26,12,266354,24ths
P1006,2025-08-17,24,338872,rule of 78
P1007,2025-09-09,12,205670,daily
P1008,2025-09-09,12,163442,24ths
P1009,2025-09-27,24,286448,rule of 78
P1010,2025-10-26,12,251415,daily
P1011,2025-10-06,12,301855,24ths
P1012,2025-10-21,24,345241,rule of 78
P1013,2025-11-03,6,326896,daily
P1014,2025-11-22,12,415265,24ths
P1015,2025-11-08,12,279668,rule of 78
P1016,2025-12-16,12,196843,daily
P1017,2025-12-27,12,153780,24ths
P1018,2025-12-10,24,313453,rule of 78
P1019,2026-01-28,6,378451,daily
P1020,2026-01-14,12,451651,24ths
P1021,2026-01-14,18,351867,rule of 78
P1022,2026-02-08,12,286134,daily
P1023,2026-02-27,12,192506,24ths
P1024,2026-02-02,18,297027,rule of 78
P1025,2026-03-17,6,397065,daily
P1026,2026-03-23,12,226054,24ths
P1027,2026-03-22,12,184832,rule of 78
P1028,2026-04-14,12,381290,daily
P1029,2026-04-09,12,336557,24ths
P1030,2026-04-14,24,318122,rule of 78
P1031,2026-05-21,6,254182,daily
P1032,2026-05-11,12,182301,24ths
P1033,2026-05-23,12,295478,rule of 78
P1034,2026-06-25,6,274474,daily
P1035,2026-06-04,12,243081,24ths
P1036,2026-06-10,18,163461,rule of 78
P1037,2026-07-02,12,289966,daily
P1038,2026-07-10,12,239302,24ths
P1039,2026-07-11,18,477975,rule of 78
P1040,2026-08-05,6,365182,daily
P1041,2026-08-28,12,303831,24ths
P1042,2026-08-20,12,382858,rule of 78
P1043,2026-09-10,12,281096,daily
P1044,2026-09-13,12,323700,24ths
P1045,2026-09-19,12,340486,rule of 78
P1046,2026-10-02,12,238901,daily
P1047,2026-10-12,12,302218,24ths
P1048,2026-10-19,12,380333,rule of 78
P1049,2026-11-07,12,259008,daily
P1050,2026-11-04,12,182615,24ths
P1051,2026-11-02,24,238431,rule of 78
P1052,2026-12-20,6,228454,daily
P1053,2026-12-20,12,407251,24ths
P1054,2026-12-19,12,318523,rule of 78
