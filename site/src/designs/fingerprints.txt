d22c9947 e9d2dca6 c52baf37 b0a02e16 ac40c418 7e9a13db b8ae5e51 aa478813 458be2d6
721180bb 62d09d99 0af3096d 4bb1c4bf 22f48e4c 23526632 d21fdd76 ef36413a e2181d31
1b9e42a9 656a503a 7ecab78e 60b2495c 4f73d52b 61e7969e 9578535d 56c31328 87fa416c
dfc99427 1d1a1d93 73278726 02462f02 029230a5 5592445b 984c0fd1 4d24abb1 934159ed
5335b49c ff4fabbf e273fc6d 87098a16 12a6997d 4aa22494 5aa523f4 dc3a5314 20ff7147
3990eb56 4a309c1e ccd329fa cda8fd18 f6dc2e58 7e22e7cb f3de75ae e2366944 d64a430a
3e7e5351 fd9bf662 9479c801 16073e08 0f04541c 5d62f166 e9af73fb 05b98046 c938fe46
bde79df6 907a2e27 4a220a8a 16f7ceb1 e2890974 db4ffd8b 5bef1c7d 8fd27970 6b35c5b4
6e78b939 e105ca56 ff3e70d7 cfb59c40 f7b0422b 8807dda7 831853cf 48b806f9 e409f081
5d5eb5b8 434c2581 70b6f408 32c1cd14 8a9f0616 83b70a71 246021ea 12e1afa4 8fb0d326
f34a87f2 0db51a7c 35f9fb89 cd103fe9 534048d5 17d4a683 1e44ace9 e2c0a9fc 5e42972c
b688bc20 d79ef5be d99539ba bd756ce6 23ac9342 a7adbaae 4af43d31 f3101fbf 3a963d25
2dfe74c1 1001bc50 62bb8f60 2192911f b749ef56 e962bc11 d94f6bf2 da7d38e8 1ac7e956
f1acc951 20ec5b14 5479f0ec fa707d4f a0edfddd fbc1c2c2 f35147de cc3c0061 e6a44228
b8afda92 525712bf 0204cb69 474d07a1 b7cd87da 5c179b48 19200a07 767993e1 8d6cbcf1
b7b931e0 35fdfd10 691dd1e2 26dd1a2b 21d89aa3 ee13d43d eda53fcb 7c57d940 ffcf5bf0
bd9f39b2 b4d1337b 32f39da5 140e53c0 a32ff3e4 a49be7a7 beb691a8 aff859a1 4c207ecd
a25b3e3d bd71dfd3 94bb41ab 919111f5 cbcf6545 668ae4e2 8e59acd9 5da8d2dd 576b6a88
e44521ad 751fbd5c 62bddd32 acaf9731 3b38892c 28585fd8 c690fca1 17b0fd56 ebfabd0c
4e208e5a 36a5493c 869f944c 08b7ff07 2589bb2a 0816aab3 986eaf08 7fdc2cd1 0bc57c9c
0d72f5cc 9fa027d6 90342dbc d748f24b 0c7f9d70 20df15c7 6861db26 298c7001 d2f4dd9b
001ba892 1c3d1d07 dfc64d4b 6e6dfc77 48953a7e 6812e3f4 c4a9b068 5bdf9c48 bde3d1ae
fa253988 715e6097 2cf61d78 078111aa 96183847 b87a475d 62eaac2e 1409d42a 394cf1eb
eacd519f 9d4a1864 208984b3 729b144b f8677f6c f761b8f5 824ee83b 2587204d 20468af3
f7cb83ed cd14b8ab 9c156d24 fa5d3354 ec623f13 5a0478d5 16f7fd7a 5dd3dc9a 32768b5f
a0ddbef9 9060a3eb b1549de6 9fd2fa1b 14b3c27e bdf47a11 7fdf436d 03fd6360 266a83df
1d6774d2 4ec215f6 54792d78 b710f7cd a1b870de ea2ead5d 6efcb5b3 a71281c7 998d81b7
1a00532c 8ae6a248 eaf12664 9c353309 79fc1e8e a51a18cd 6c273a3a c8f50610 6a6e9ab4
f5faf101 6da5ab26 11d8f880 3a595c41 fc987dfa 1c86b230 1301ec8e 3fbb3ee0 f4084cef
26ab810a 90a4c5a9 b7ded3d5 5220a2cf 435365db e96ee85e 8ce6449c 586f9fcc 6ff5e88b
59e52e95 bacb7383 e5c8665a d1350132 8155f726 b8b6dea3 af10b8ff 6141ac8c 3d1596d7
c0082423 c1394a6f ac3d6377 0f607125 75e09a25 57805e5c 759ae372 d3015117 633c9a4f
262d1676 5f890156 de8ce30d 70e96d51 47b12d39 1e38c6e7 7edeb4ea 47442d90 06c26326
3c293398 aed3a554 7ba239eb 066e370b 2f554d2e d8d27e15 e0656025 bfc37f54 620df65e
83a8906e c90e8315 a8217778 413f698c 393f5fc8 d2d910fe db8322d5 f5dfdbf9 2e8cc0e5
b9684554 db79dd5c 0c441d14 20c90bb4 0e823f49 b753b281 c2ac2a66 f2feebd7 1afe3dd6
fbed01b5 77193a65 a00f1da6 74666d8f 8e819ba4 d4359e24 ddc9f01d 800cc167 88d88800
cb35bf02 f781ce8c 15930438 b0115579 5557e1e9 e6bb0333 403cbeb8 7c8af03d c1f2d42e
8e0764eb fee3a7df 93ed521a e32e3a1b a403090b b3b3cd8d 0cfb5c2b 9e918e1d 84cddbc7
3043e279 4304b536 d4e16378 21179983 dc499cc5 5c38e3ae d2b73ec9 f64eb3a9 be23a9b0
92eb475f feff2571 dae65282 977c9c2f 41dcfb7a 11f444b4 f28a5cfc a3930d61 f29aa51b
5a15b73e cf4b176c d59bf649 53332d93 5a1168f4 1b764cb3 1ab500c3 e4e32031 b69bafd1
fc3c57e1 a3452feb 57e551fd 51e8a1da 3436ea46 e5485bb9 a5d8320f 8558b36b 821a4368
8205cde2 33a92fc0 ac4607c5 f3ceb2dc deb45fe0 05dc803e 0ea29fa7 9090de7b 9ad6ebe3
1b0b3fc0 143e7855 1d77131e 22c1ff1f c57dd128 2b1ac901 e24c17f9 c8809e14 bbb6ebf1
c8168cc3 3d19681f 196d9695 42c6dd82 183da289 62fd5791 a8d596ff 9895fbd8 5637397d
68e76bc2 bd1a0fb8 813a7d6b 48f877f3 01d49888 5eaac8ab 273b2ca4 44a25e05 46f75040
6f38f8f2 f71f2337 999e3296 8e137d16 774528e5 4a4aee5b b820d1c3 4f877e6c 7e7c6757
c51c9878 af938121 c29feb2a 15c148bf 8a1278bf b95f45de c650a424 abd258f6 4518fe47
facfef06 649eb2d4 878ed2e1 b2b79c10 0f598890 eb6fa7c7 5f8b28a4 d654f165 93dbf787
e64071dc 3f93ef09 03070a3e 4451e832 52a1d81d 4e33ddef 99f021a5 aa080302 f89feda6
40276f9f cbc7a785 84a40a4b e03f8ad2 0c4f56ac 4c02a01e 8b6858a9 d934fa80 61d1ef4d
5348d432 c1beee41 91e93c9a 2c7ff6d0 f4bd4f6b a19ee978 9485ede5 7126b107 1f852570
e6199ec9 9670efe6 094ee366 ad872f5d 52cf9f78 d8305e90 986c5d3f d19de6bc cce0a801
0fa856ef 6957f756 c2ce8f61 2af5f94e 42b57816 377b2bcb 6c682e91 c435ddab 826b1f64
267282f2 27a329c2 c7806d3f 54934992 f8d6fe7b bd35ebf6 e2f063f6 8f4b0e99 84db6803
5a1fce91 7fb5dcdb cc803b99 6d141ffc 16d780b7 3499b32f daf2000d 9f258dce 249c4a00
6c555f9c a8902156 c8b58743 384fcaaf 00a67bb1 61c4e784 0e4dd716 78e6d7b6 2687ad74
e613da1c 83e5255c ca55aa27 83f7b3f8 0c9cc2c7 9c072246 338b68ad 4041ee9b 515c7e42
f36c87d4 3601266a 259cbc02 4dbfc1e9 4e1be04e 0de9f44b e3cdf965 d4c38990 154cd7ff
89181494 05d2b678 9d372578 9398eb60 e0b0ccc4 ded85a29 49e3b6cc a6a11b1c 81bde8da
85b3b6a4 83530b8c 3d2e2838 4c13067c 973a33d8 6afbc131 76518b20 93e80402 4c44bd3c
4d05d5db 3e002c2f 27575ce2 4b4bfd2f ebbdf701 35d86df7 e05014ab fef3c0bb 1db48d31
42d3aa62 09bfe01b 2082b459 e34b84ef 40d04653 ae363dc3 20e0d73f 9c018f74 e65b2f6b
79616351 4b3a5d91 68dad03c 07f91d30 28451e5e 0ce5d667 9b92d841 c22d52d8 bef7d7af
ef2249cd e8749c47 d08368a2 9cec5b96 11e0e195 8308adb4 2e996971 3f6ff141 18ecfcd8
97fdefab 712547dc 24069a1f 178c2512 d868fccc dd5db564 014b92bf 08cb0136 3735e225
4af349ba dd9040e0 d546e5dd 2d788a6c 0cddc217 d36c05fe 3819b410 652a575b 11036c04
9202b368 1c420038 0aced026 7ace723d 0620fc6a a9ba8c35 b5c1d546 8c60f44c 5e5708b7
e77b2735 1741defd 08d7df18 f8b68b7a 7e234f43 75fe80f5 cf024640 71941cf6 9666c3c6
56b4d20f 56bf5252 c9fcdc08 c239f5f2 20789cef 081dbee4 972ae775 793067f4 520bd066
9ef32352 7a4f791a c9b2bdf7 486ed10c 293f7674 32bff921 cc93cb0a bceb0d9d 2a7baca0
2f369916 e45e30bf 87242e06 5070d633 f127d4a8 2970f6e9 d383a990 e4caae3d ff586949
688d1125 47e319ac 21b9504a 95bb7d13 0fd64884 1c0c3783 4b7b3608 b6ba072d 85721582
55a21a08 fff6e0a6 c79a833a d3700802 b8da380e 022da13c 70e7100e e86238e0 e704db99
0b2590cc 7430b02a b228b9ad 723619f1 680b01e8 79e97fb5 4a24003a 0fb41ee7 068aec5d
42644fa8 c8b18d43 722b6b6d 85265404 2340a2ac 2d67b0e4 b2670325 a9321228 d6e82e43
4806436a fd9b830b 4e524924 84dd3d80 c410c783 4d2dd094 6c710168 58b03052 d6f542bb
b597138a 9f80714c 890bb144 8229a4b9 1de1dd75 a434427b ec84a7ba 057af31d 6e2864ec
aef87601 d199af25 088741e1 1189839e 1fdf30be 58c73a76 f49b87b7 e43f9a88 3b7fd412
4ef71bd5 2bf271fe 95a5bc62 08148637 556ee2cb 173649bb d249f1c5 f247cc7f 482d8a7d
13786296 73a51e82 ef745e52 8c01fc6e 2ca9f894 71e73f40 2096cd89 273fa055 577037ec
a62691de 089135f7 16e36794 57d51ce0 be8472c2 155f1fce f2333482 73ccab1d af16934e
30148d11 de068597 c1649df7 9269d0e5 e0079852 9f9b92f1 14be498f bcc0d10f 8b3156ee
7bdef349 94494a98 1a7391eb 5eb9c4f7 43cd816c dfdb84ef 1ce4ffd8 2c55b716 9c3bbcb5
6d65b7e7 b8dfb662 03ff53a7 3f75c1c4 21508d65 fa0c322b 107e2e6f d08fc704 f4df0ced
701b218a 1f37e785 4c1836a1 9512a9fb d8ec3fb0 5a7479a7 98aa4c6e cbc1c56a bf7ef3ee
be47c1c3 3bf06e28 298b1d22 26a0f215 adc11993 6b082e5e b26eef2c 35b7f570 92667761
6c2dbb46 711d796a f15b3ffc d8e2ee12 2088b21a 7703d662 6cab04f4 f914aaa5 720e0871
e44edf07 ce60eeea 71eb73e6 f12e92d3 ecf0e0ba 5262d65f f7c4c0cc 7c65ee2b 241f8414
9901a6c7 d707d283 ecccbeb9 6bfb575d 53dad26c 5dbfc8f4 f654ca27 0e3e734d 5fdad6a7
8261b514 c1ba9a20 1b283d8d 989e767b c1e04b27 dd6f9f1c b63e5500 0c7bd7c5 826a6b21
71891f65 a91ede77 39ed72b4 04f4b62b 2fd07f7f 25bee20e 5c3b4aa0 4ec39d8a 92bc735b
6d543eb0 04845d4b 4cdce0e5 982c2ac4 cfff09f7 547aa9dd 8aa70fff 0c83b9d3 b0af9a6f
8dfe0281 a6388c3e 3bf6aa53 4de3f070 0109369e 86e1bfce 6671f448 6658c6d6 e734089a
a9be0f07 c1d2ff0c 3e9b1770 84196ac3 7c799935 88f969bb 081d9fbc 8b505039 a0d65106
86621b61 0fba6a64 252390fc dc60e053 428e662a f5bd38aa bba0458e 2fd43a26 d299bf8c
a16c641c de81848b 80c9db4e 298e66e0 5b0888b0 e3b82f9e a39762bb 02f82925 19b41ad6
2c148493 f7fb4dac 8257fa38 3b0bb116 1e7aa7c6 73adbb8c 63b54e30 24b7ddb5 10d67066
032453b9 297ddfab 095df04a 24e7a258 c18f9081 7fdbb97e 33847846 076b2711 95725365
0789acdb fee7047d c1c4ae01 14cfb2c4 3f6f221f 5f2bfc79 66de74d5 e2131c07 1cd38005
f0d9e249 b92174ae fe8ec4bf ccfa049e a28d846e dedfd485 8bf511f5 8391df12 1fcdbaba
94a15ef6 4632633f 93b3a1c7 8cbc6564 1bdb4fa5 4f964aa4 22a5c709 3fe8731b 6788ca00
18cb4cdb dfe2ad36 b733f04e 7bb1a135 f9761430 0bbf1fc1 d9676b09 5d2e60dd 8fed0ddb
4d9629bb 3d4087a8 7a131add 9ee3945b 7c922b09 e5b3b726 d3d9fbe8 2703776c 84b58ddf
0796a09b b682075a 5ededdf1 e35ddcc3 7939862d 1294221c 511679a3 6543fb0a d94dd5cc
005a1bb0 ae46caf3 00705266 45f621fc f5e4afdc ea1a66d9 00ffb9bf 831e6a48 43ded7aa
4b4dbdf7 c003b5bc 85e125be ed2f8306 8e6538bf ee985d27 3d5023d7 860a83d8 e223419f
b32943b0 6427e34d 71c3a975 f20c38b9 1d79a372 8f660d4b b9d3984e be04556f 4daee18d
79aeba31 921525b9 f9ebc312 287bafb4 779760ec f0ec97b0 8ac8755a 981f9fa7 ab9e342f
3b01ca41 00d9521d 4b53d4f2 ab923ea3 03967438 26cc2f8e ee78fa73 f3072878 a8698acd
