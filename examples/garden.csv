palm,seed parent,pollen parent
Deli-1,,
Deli-2,,
Deli-3,,
Deli-4,,
AVROS,,
LaMe,,
Yangambi,,
D1A.01,Deli-1,Deli-2
D1A.02,Deli-1,Deli-2
D1A.03,Deli-1,Deli-2
D1A.04,Deli-1,Deli-2
D1A.05,Deli-1,Deli-2
D1A.06,Deli-1,Deli-2
D1A.07,Deli-1,Deli-2
D1A.08,Deli-1,Deli-2
D1A.09,Deli-1,Deli-2
D1B.01,Deli-1,Deli-3
D1B.02,Deli-1,Deli-3
D1B.03,Deli-1,Deli-3
D1B.04,Deli-1,Deli-3
D1B.05,Deli-1,Deli-3
D1C.01,Deli-4,
D1C.02,Deli-4,
D1C.03,Deli-4,
D1C.04,Deli-4,
T1A.01,AVROS,AVROS
T1A.02,AVROS,AVROS
T1A.03,AVROS,AVROS
T1A.04,AVROS,AVROS
T1A.05,AVROS,AVROS
T1A.06,AVROS,AVROS
T1A.07,AVROS,AVROS
T1A.08,AVROS,AVROS
T1B.01,LaMe,Yangambi
T1B.02,LaMe,Yangambi
T1B.03,LaMe,Yangambi
T1B.04,LaMe,Yangambi
T1B.05,LaMe,Yangambi
D2A.01,D1A.02,D1C.02
D2A.02,D1A.02,D1C.02
D2A.03,D1A.02,D1C.02
D2A.04,D1A.02,D1C.02
D2A.05,D1A.02,D1C.02
D2A.06,D1A.02,D1C.02
D2A.07,D1A.02,D1C.02
D2A.08,D1A.02,D1C.02
D2B.01,D1B.03,D1C.01
D2B.02,D1B.03,D1C.01
D2B.03,D1B.03,D1C.01
D2B.04,D1B.03,D1C.01
D2C.01,D1C.03,D1B.03
D2C.02,D1C.03,D1B.03
D2C.03,D1C.03,D1B.03
D2C.04,D1C.03,D1B.03
D2C.05,D1C.03,D1B.03
D2C.06,D1C.03,D1B.03
D2C.07,D1C.03,D1B.03
D2C.08,D1C.03,D1B.03
D2C.09,D1C.03,D1B.03
D2C.10,D1C.03,D1B.03
D2C.11,D1C.03,D1B.03
D2C.12,D1C.03,D1B.03
D2D.01,D1A.01,D1A.02
D2D.02,D1A.01,D1A.02
D2D.03,D1A.01,D1A.02
D2D.04,D1A.01,D1A.02
D2D.05,D1A.01,D1A.02
T2A.01,T1A.01,T1A.03
T2A.02,T1A.01,T1A.03
T2A.03,T1A.01,T1A.03
T2A.04,T1A.01,T1A.03
T2A.05,T1A.01,T1A.03
T2A.06,T1A.01,T1A.03
T2A.07,T1A.01,T1A.03
T2A.08,T1A.01,T1A.03
T2A.09,T1A.01,T1A.03
T2A.10,T1A.01,T1A.03
T2A.11,T1A.01,T1A.03
T2A.12,T1A.01,T1A.03
T2A.13,T1A.01,T1A.03
T2A.14,T1A.01,T1A.03
T2A.15,T1A.01,T1A.03
T2A.16,T1A.01,T1A.03
T2B.01,T1B.03,T1A.03
T2B.02,T1B.03,T1A.03
T2B.03,T1B.03,T1A.03
T2B.04,T1B.03,T1A.03
T2B.05,T1B.03,T1A.03
T2B.06,T1B.03,T1A.03
T2B.07,T1B.03,T1A.03
T2B.08,T1B.03,T1A.03
T2C.01,T1A.02,T1A.03
T2C.02,T1A.02,T1A.03
T2C.03,T1A.02,T1A.03
D3A.01,D2A.03,D2A.01
D3A.02,D2A.03,D2A.01
D3A.03,D2A.03,D2A.01
D3B.01,D2B.01,D2B.03
D3B.02,D2B.01,D2B.03
D3B.03,D2B.01,D2B.03
D3C.01,D2C.02,D2C.02
D3C.02,D2C.02,D2C.02
D3C.03,D2C.02,D2C.02
D3C.04,D2C.02,D2C.02
D3C.05,D2C.02,D2C.02
D3C.06,D2C.02,D2C.02
D3C.07,D2C.02,D2C.02
D3C.08,D2C.02,D2C.02
D3C.09,D2C.02,D2C.02
D3C.10,D2C.02,D2C.02
D3C.11,D2C.02,D2C.02
D3C.12,D2C.02,D2C.02
D3D.01,D2D.01,Deli-2
D3D.02,D2D.01,Deli-2
D3D.03,D2D.01,Deli-2
D3D.04,D2D.01,Deli-2
D3D.05,D2D.01,Deli-2
T3A.01,T2A.02,T2A.03
T3A.02,T2A.02,T2A.03
T3A.03,T2A.02,T2A.03
T3B.01,T2B.02,T2C.02
T3B.02,T2B.02,T2C.02
T3B.03,T2B.02,T2C.02
T3B.04,T2B.02,T2C.02
T3B.05,T2B.02,T2C.02
T3B.06,T2B.02,T2C.02
T3B.07,T2B.02,T2C.02
T3B.08,T2B.02,T2C.02
T3C.01,T2C.03,T2C.03
T3C.02,T2C.03,T2C.03
T3C.03,T2C.03,T2C.03
T3C.04,T2C.03,T2C.03
T3C.05,T2C.03,T2C.03
D4A.01,D3A.02,D3B.03
D4A.02,D3A.02,D3B.03
D4A.03,D3A.02,D3B.03
D4A.04,D3A.02,D3B.03
D4A.05,D3A.02,D3B.03
D4B.01,D3B.01,D3A.03
D4B.02,D3B.01,D3A.03
D4B.03,D3B.01,D3A.03
D4C.01,D3C.02,D3A.02
D4C.02,D3C.02,D3A.02
D4C.03,D3C.02,D3A.02
D4C.04,D3C.02,D3A.02
D4C.05,D3C.02,D3A.02
D4C.06,D3C.02,D3A.02
D4C.07,D3C.02,D3A.02
D4C.08,D3C.02,D3A.02
D4D.01,D3D.01,D3A.03
D4D.02,D3D.01,D3A.03
D4D.03,D3D.01,D3A.03
T4A.01,T3A.01,T3A.01
T4A.02,T3A.01,T3A.01
T4A.03,T3A.01,T3A.01
T4A.04,T3A.01,T3A.01
T4A.05,T3A.01,T3A.01
T4A.06,T3A.01,T3A.01
T4A.07,T3A.01,T3A.01
T4A.08,T3A.01,T3A.01
T4B.01,T3B.02,T3C.02
T4B.02,T3B.02,T3C.02
T4B.03,T3B.02,T3C.02
T4B.04,T3B.02,T3C.02
T4B.05,T3B.02,T3C.02
T4B.06,T3B.02,T3C.02
T4B.07,T3B.02,T3C.02
T4B.08,T3B.02,T3C.02
T4C.01,T3C.01,T3C.03
T4C.02,T3C.01,T3C.03
T4C.03,T3C.01,T3C.03
T4C.04,T3C.01,T3C.03
X4A.01,D3A.02,T3A.01
X4A.02,D3A.02,T3A.01
X4A.03,D3A.02,T3A.01
X4A.04,D3A.02,T3A.01
X4A.05,D3A.02,T3A.01
X4A.06,D3A.02,T3A.01
X4A.07,D3A.02,T3A.01
X4A.08,D3A.02,T3A.01
X4A.09,D3A.02,T3A.01
X4A.10,D3A.02,T3A.01
X4A.11,D3A.02,T3A.01
X4A.12,D3A.02,T3A.01
X4A.13,D3A.02,T3A.01
X4A.14,D3A.02,T3A.01
X4A.15,D3A.02,T3A.01
X4A.16,D3A.02,T3A.01
X4A.17,D3A.02,T3A.01
X4A.18,D3A.02,T3A.01
X4A.19,D3A.02,T3A.01
X4A.20,D3A.02,T3A.01
X4A.21,D3A.02,T3A.01
X4A.22,D3A.02,T3A.01
X4A.23,D3A.02,T3A.01
X4A.24,D3A.02,T3A.01
X4B.01,D3B.02,T3B.01
X4B.02,D3B.02,T3B.01
X4B.03,D3B.02,T3B.01
X4B.04,D3B.02,T3B.01
X4B.05,D3B.02,T3B.01
X4B.06,D3B.02,T3B.01
X4B.07,D3B.02,T3B.01
X4B.08,D3B.02,T3B.01
X4B.09,D3B.02,T3B.01
X4B.10,D3B.02,T3B.01
X4B.11,D3B.02,T3B.01
X4B.12,D3B.02,T3B.01
X4B.13,D3B.02,T3B.01
X4B.14,D3B.02,T3B.01
X4B.15,D3B.02,T3B.01
X4B.16,D3B.02,T3B.01
X4B.17,D3B.02,T3B.01
X4B.18,D3B.02,T3B.01
X4B.19,D3B.02,T3B.01
X4B.20,D3B.02,T3B.01
X4B.21,D3B.02,T3B.01
X4B.22,D3B.02,T3B.01
X4B.23,D3B.02,T3B.01
X4B.24,D3B.02,T3B.01
D5A.01,D4A.03,D4C.02
D5A.02,D4A.03,D4C.02
D5A.03,D4A.03,D4C.02
D5B.01,D4B.02,D4C.01
D5B.02,D4B.02,D4C.01
D5B.03,D4B.02,D4C.01
D5B.04,D4B.02,D4C.01
D5B.05,D4B.02,D4C.01
D5B.06,D4B.02,D4C.01
D5B.07,D4B.02,D4C.01
D5B.08,D4B.02,D4C.01
D5C.01,D4C.01,D4B.01
D5C.02,D4C.01,D4B.01
D5C.03,D4C.01,D4B.01
D5C.04,D4C.01,D4B.01
D5C.05,D4C.01,D4B.01
D5C.06,D4C.01,D4B.01
D5C.07,D4C.01,D4B.01
D5C.08,D4C.01,D4B.01
D5C.09,D4C.01,D4B.01
D5C.10,D4C.01,D4B.01
D5C.11,D4C.01,D4B.01
D5C.12,D4C.01,D4B.01
D5C.13,D4C.01,D4B.01
D5C.14,D4C.01,D4B.01
D5C.15,D4C.01,D4B.01
D5C.16,D4C.01,D4B.01
D5D.01,D4D.01,D4A.01
D5D.02,D4D.01,D4A.01
D5D.03,D4D.01,D4A.01
D5D.04,D4D.01,D4A.01
D5D.05,D4D.01,D4A.01
D5D.06,D4D.01,D4A.01
D5D.07,D4D.01,D4A.01
D5D.08,D4D.01,D4A.01
T5A.01,T4A.02,T4A.03
T5A.02,T4A.02,T4A.03
T5A.03,T4A.02,T4A.03
T5A.04,T4A.02,T4A.03
T5A.05,T4A.02,T4A.03
T5A.06,T4A.02,T4A.03
T5A.07,T4A.02,T4A.03
T5A.08,T4A.02,T4A.03
T5A.09,T4A.02,T4A.03
T5A.10,T4A.02,T4A.03
T5A.11,T4A.02,T4A.03
T5A.12,T4A.02,T4A.03
T5B.01,T4B.01,T4B.03
T5B.02,T4B.01,T4B.03
T5B.03,T4B.01,T4B.03
T5B.04,T4B.01,T4B.03
T5C.01,T4C.03,T4A.02
T5C.02,T4C.03,T4A.02
T5C.03,T4C.03,T4A.02
T5C.04,T4C.03,T4A.02
T5C.05,T4C.03,T4A.02
T5C.06,T4C.03,T4A.02
T5C.07,T4C.03,T4A.02
T5C.08,T4C.03,T4A.02
T5C.09,T4C.03,T4A.02
T5C.10,T4C.03,T4A.02
T5C.11,T4C.03,T4A.02
T5C.12,T4C.03,T4A.02
T5C.13,T4C.03,T4A.02
T5C.14,T4C.03,T4A.02
T5C.15,T4C.03,T4A.02
T5C.16,T4C.03,T4A.02
X5A.01,D4A.02,T4A.01
X5A.02,D4A.02,T4A.01
X5A.03,D4A.02,T4A.01
X5A.04,D4A.02,T4A.01
X5A.05,D4A.02,T4A.01
X5A.06,D4A.02,T4A.01
X5A.07,D4A.02,T4A.01
X5A.08,D4A.02,T4A.01
X5A.09,D4A.02,T4A.01
X5A.10,D4A.02,T4A.01
X5A.11,D4A.02,T4A.01
X5A.12,D4A.02,T4A.01
X5A.13,D4A.02,T4A.01
X5A.14,D4A.02,T4A.01
X5A.15,D4A.02,T4A.01
X5A.16,D4A.02,T4A.01
X5A.17,D4A.02,T4A.01
X5A.18,D4A.02,T4A.01
X5A.19,D4A.02,T4A.01
X5A.20,D4A.02,T4A.01
X5A.21,D4A.02,T4A.01
X5A.22,D4A.02,T4A.01
X5A.23,D4A.02,T4A.01
X5A.24,D4A.02,T4A.01
X5B.01,D4B.02,T4B.01
X5B.02,D4B.02,T4B.01
X5B.03,D4B.02,T4B.01
X5B.04,D4B.02,T4B.01
X5B.05,D4B.02,T4B.01
X5B.06,D4B.02,T4B.01
X5B.07,D4B.02,T4B.01
X5B.08,D4B.02,T4B.01
X5B.09,D4B.02,T4B.01
X5B.10,D4B.02,T4B.01
X5B.11,D4B.02,T4B.01
X5B.12,D4B.02,T4B.01
X5B.13,D4B.02,T4B.01
X5B.14,D4B.02,T4B.01
X5B.15,D4B.02,T4B.01
X5B.16,D4B.02,T4B.01
X5B.17,D4B.02,T4B.01
X5B.18,D4B.02,T4B.01
X5B.19,D4B.02,T4B.01
X5B.20,D4B.02,T4B.01
X5B.21,D4B.02,T4B.01
X5B.22,D4B.02,T4B.01
X5B.23,D4B.02,T4B.01
X5B.24,D4B.02,T4B.01
