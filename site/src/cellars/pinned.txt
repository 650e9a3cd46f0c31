cellar  puzzle    twigs  pairs
1       aba27d9b  18     e79c7251
2       37a158fb  20     217abda4
3       1ad3b0d7  32     88f0c233
4       d3d69915  15     52fa9d28
5       4d06931f  24     4743ef32
6       26062153  31     c4f4f995
7       eab9bc62  14     81c13549
8       849513dc  26     3304ecd1
9       85de5703  25     11767201
10      c53fa00c  41     3b00b63e
11      5df84588  42     dad7149f
12      a2bfb215  53     50e8a6e1
13      68c5807c  35     09cea1c6
14      b8c6ee46  20     5b6d0456
15      fb4b3c25  26     4fe1ca0e
16      900f30d4  20     085dcce5
17      b232698f  25     6f66a298
18      2f8c5b10  24     7931907b
19      318ba93f  34     052d4f8e
20      0da38e00  30     2f0071ce
21      3941b139  17     effe767d
22      945916c6  29     897514f0
23      2b036ae6  37     0aaf9c27
24      93a53e1a  40     1861e0f2
25      f7bb9249  42     63a8b197
26      3079a4ef  45     0432468a
27      7860ef7f  47     a690804a
28      351b89d7  30     b42593ae
29      67cddc7e  22     8d824164
30      6494449f  13     d37da858
31      b6ecfb34  26     2b466419
32      9fd18048  23     7369da2b
33      12fcabd8  16     914651ad
34      5728869e  48     61368b1b
35      25d3d4cd  41     cfe94c45
36      48e9d87b  32     170160d6
37      0b7fe8ab  44     45a52a81
38      33c61b39  39     1958356a
39      1ba0146d  40     5b1713eb
40      33482352  48     712919aa
41      f9962d86  32     84cd9d2a
42      377b6144  40     6f47120f
43      9ad84542  38     665c1932
44      2db345ab  48     d54e5edc
45      ac2a06b4  32     d39343fa
46      745b64e0  27     c6ac8cc7
47      36d1ca00  23     eeae23d6
48      0ce6374b  32     24ee288c
49      0e53ba2b  28     7d015995
50      19cf11c6  32     c56db24c
51      19c72d69  46     ffadb0d4
52      99e0efe9  31     cae32ae1
53      3ca4b846  25     981330fe
54      8d4a658e  30     99fd7b30
55      2e63c692  23     187f7f94
56      38a5d329  39     0865ba08
57      85b417f6  49     41fe22d8
58      21dfe159  32     fc295f71
59      5dfc3a02  35     0bb3860d
60      c03cf267  39     d9861913
61      4ad9c670  26     eb8640b7
62      80d21aa4  38     0070462a
63      79825be2  18     18886b82
64      0f8d2d4b  26     3864e860
65      fc529035  26     4eff508c
66      d039b21e  36     52e1635c
67      c5459c75  32     e5cdbde3
68      470407c2  28     c0ff7ac7
69      e03dab27  21     00aa2170
70      24b13366  23     e69c7c1b
71      f501382f  25     c26dab9c
72      ba8a157c  30     468efab1
73      10919738  30     cc7060e1
74      25020707  37     b69ae205
75      112df13e  42     2c39d175
76      e947f183  43     a3428d62
77      273ed768  23     73114632
78      4f81ef75  44     f5fc5c00
79      df9f6855  33     5a970c96
80      e1758e32  29     52bae522
81      d46dd954  27     b87a8257
82      2de8688b  41     5da267c5
83      872099a5  30     7b0652f2
84      10b3ae02  34     898eac19
85      7202840f  38     ab49c807
86      65e7ca3f  34     b78d5772
87      fc3759f5  47     805f93e7
88      98a9a09b  25     ff45b1d2
89      59f01465  36     db285c25
90      7f4ed937  21     8e1a109d
91      050aebbf  19     53947b02
92      f0285458  37     b600824e
93      0876f2e8  39     ab9e30ae
94      e94a641b  45     780acf3d
95      ce5fc346  25     232bdd14
96      b682d396  44     864170c6
97      1766ef3f  42     511fb990
98      4c0e2f65  26     8b2eaa34
99      bdcb45b0  22     9005186c
100     57cb07a5  39     48fe4fe3
