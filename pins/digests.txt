# Level, first number, last number, and the start of the SHA-256 of what list.stet prints for them.
# Links and saved work rely on these puzzles. If one changes, mend the code and not this file.
spark 1 100 f2023ec2b7acd374
spark 101 200 8f5aa379da5db3ca
spark 201 300 3321b9397a94910f
spark 301 400 c9397ef09ee435f2
spark 401 500 1289fba41b770abd
spark 501 600 aed29bca280e58f6
spark 601 700 00fe8b014821093d
spark 701 800 d0c4ce1dc863ae56
spark 801 900 8e59c1c9d53c91cc
spark 901 1000 e8bed79b3d488b98
spark 1001 1100 383ddb76a2ddf398
spark 1101 1200 b2b3bddc07b384b1
spark 1201 1300 f9749bee3305084d
spark 1301 1400 0ccc9c494f47fe05
spark 1401 1500 6f5043e8d33660ef
spark 1501 1600 8eed1dd1cb7e0bb5
spark 1601 1700 7f1dfe2bd3dc0738
spark 1701 1800 9994cb1456c1ff25
spark 1801 1900 cc36816b4ca4879f
spark 1901 2000 50974b97f8b6490c
spark 2001 2100 d9541b7aaba51301
spark 2101 2200 173f0af6630f2b99
spark 2201 2300 cd4eccf04508d292
spark 2301 2400 31fb822a28a5073b
spark 2401 2500 4d8559a5228bc217
spark 2501 2600 bb3cddbde32731e0
spark 2601 2700 231efcbfa2af99db
spark 2701 2800 41628125a9a84c1c
spark 2801 2900 a466fbf700351d16
spark 2901 3000 2a8d92b570459cdf
spark 3001 3100 3048c027ec8b4843
spark 3101 3200 d2c61542a2170acf
spark 3201 3300 7efdd0a332c34b96
spark 3301 3400 ec1cf2adc2daea70
spark 3401 3500 f9203700fac0c412
spark 3501 3600 62bd7a1507cea04d
spark 3601 3700 bede9b23499d7544
spark 3701 3800 b400bb8ee307fc2f
spark 3801 3900 646084c6895bc26e
spark 3901 4000 4582d3bc5f39c313
spark 4001 4100 94aa53c32dadc861
spark 4101 4200 d05fddb24a6b0d6b
spark 4201 4300 db7658bfc6786d70
spark 4301 4400 6ee0c6ce8d6d2e31
spark 4401 4500 779551b03b12ebfc
spark 4501 4600 b05d8656ace311db
spark 4601 4700 2fe5ac7a07fdef5e
spark 4701 4800 8c614a29a03634f5
spark 4801 4900 f4ca675db302144d
spark 4901 5000 59e965fca285cfe7
spark 5001 5100 e805e28438d13f89
spark 5101 5200 d7ef3f93676ad2e2
spark 5201 5300 8b05183b9bf658b5
spark 5301 5400 1ea3fef5bb05459b
spark 5401 5500 5e1b4f5f006fc186
spark 5501 5600 e4bcac91ce6d6a40
spark 5601 5700 bda1604050158f45
spark 5701 5800 ef9db7cf2bf866cf
spark 5801 5900 6ef91d2b091a9e6d
spark 5901 6000 132f1d41c53daf65
spark 6001 6100 b4b44576a08d0922
spark 6101 6200 cd6a1b485a24de1b
spark 6201 6300 198f9468236c78c6
spark 6301 6400 d0c32ef0940098f9
spark 6401 6500 db3a6977fcb4eb60
spark 6501 6600 8551cd39593a9192
spark 6601 6700 194c72d05fe8b6ea
spark 6701 6800 1abc1afe606cd034
spark 6801 6900 dc6e9f480f887d6f
spark 6901 7000 b9714c10199e9d81
spark 7001 7100 97133275bb6bf7a4
spark 7101 7200 514c864619590d1d
spark 7201 7300 995a321d386c6ac0
spark 7301 7400 647d91060e3fd5dd
spark 7401 7500 de1fd19a45d444e4
spark 7501 7600 c1046237359c0bdc
spark 7601 7700 2c87329372ca0b09
spark 7701 7800 f84cdb604ee3915f
spark 7801 7900 9d6f7f890ec0b7e6
spark 7901 8000 6f83ab654b9835f6
spark 8001 8100 02ba7753fe3936e5
spark 8101 8200 a6203c9ac300d763
spark 8201 8300 87cf26235ef76010
spark 8301 8400 f2a2026f01722539
spark 8401 8500 38143931b0abb041
spark 8501 8600 454388b03e43a558
spark 8601 8700 f988784fa657641a
spark 8701 8800 52c24b7b7cf07856
spark 8801 8900 c31965ca47bfe7b0
spark 8901 9000 2548d243aea4c33f
spark 9001 9100 a554dff963b46498
spark 9101 9200 a5403983caa30cd1
spark 9201 9300 ec7641491692282c
spark 9301 9400 f4b6f4643a40962c
spark 9401 9500 f408b739fa9af239
spark 9501 9600 e19d96a22ef2b86c
spark 9601 9700 7eb190bb00a2df3f
spark 9701 9800 4c840626ac3a3a6e
spark 9801 9900 95e6afa385abef34
spark 9901 9999 f70f2b5440c3ff15
coil 1 100 0ca59563ebeca7aa
coil 101 200 81f961bed23c3cb5
coil 201 300 6b95b964cfd6100d
coil 301 400 22959312679e6832
coil 401 500 ee2e1891a11610ce
coil 501 600 eb421dc039d61a8e
coil 601 700 c0e9dee7b1286a5e
coil 701 800 40e36148bd428890
coil 801 900 acad7d43c5ec16d2
coil 901 1000 2630a7e3f55fcc2b
coil 1001 1100 9702c0afcc08efc5
coil 1101 1200 ea1966fc1109007f
coil 1201 1300 ac9b8c5c06315206
coil 1301 1400 937100dfee1dda95
coil 1401 1500 1c70c54ab6c164d2
coil 1501 1600 223cb69bbe13fc75
coil 1601 1700 54fb44f886946c73
coil 1701 1800 668789d392580339
coil 1801 1900 244dcb3e541822fc
coil 1901 2000 d72a3d8e56cc7bb2
coil 2001 2100 d88bd6db15b93dd5
coil 2101 2200 7951ade638a25804
coil 2201 2300 c7e28dbfe138e853
coil 2301 2400 35a7a48ccbe741de
coil 2401 2500 efa21c4fbccd6f8c
coil 2501 2600 d923773ff737dab2
coil 2601 2700 7da691d471d3c417
coil 2701 2800 afe8d981fad4bfae
coil 2801 2900 3a0dee9442576588
coil 2901 3000 6762c82bfdfdc806
coil 3001 3100 bcb31f08d0f7bbdc
coil 3101 3200 019cec5f64687409
coil 3201 3300 c45e6c2964e2fec2
coil 3301 3400 71a85ac65965f7a5
coil 3401 3500 5bf3c6aae6d73ffd
coil 3501 3600 db459eacf92a8790
coil 3601 3700 6cc448144a90bfec
coil 3701 3800 995b45e0051ae543
coil 3801 3900 94328cce7187da3e
coil 3901 4000 e1574c0937ac52bb
coil 4001 4100 bace77945ea39c9e
coil 4101 4200 63220e9545c17335
coil 4201 4300 0d409e86f333751f
coil 4301 4400 c1970e50825d854d
coil 4401 4500 7ef6bc9f194bbbb0
coil 4501 4600 2d7c92ea92afd321
coil 4601 4700 40a45218ddf4a3d9
coil 4701 4800 cf38ced5de66afd1
coil 4801 4900 f1333c681cec7799
coil 4901 5000 ffe9040a57049c3d
coil 5001 5100 66e36e1a9e8be19e
coil 5101 5200 b0dd2c861431cbdb
coil 5201 5300 6d8085b2d9ad0905
coil 5301 5400 b9c216d95e2c27cd
coil 5401 5500 c05932df0dbea738
coil 5501 5600 ea275a2f44ab0325
coil 5601 5700 dcfe4fb8943c5b6e
coil 5701 5800 b67f42ba3d285692
coil 5801 5900 14f78cd68cb11f83
coil 5901 6000 7d2a629f463ed90f
coil 6001 6100 c2dcf56b541c08c4
coil 6101 6200 ffb49e1a0d62b588
coil 6201 6300 dab440b51668cb59
coil 6301 6400 420b3222c0b2ee24
coil 6401 6500 c059bd793df3f0dd
coil 6501 6600 c13917788ae7e309
coil 6601 6700 18ab6f5a44bb6267
coil 6701 6800 8a569e673f875aad
coil 6801 6900 268f7bb9867c82fb
coil 6901 7000 53052ebb8582a652
coil 7001 7100 66c936cf45de9e3e
coil 7101 7200 7f21f01e2e86e146
coil 7201 7300 cb3bd9c059ebf0fa
coil 7301 7400 ced68ac349689b9b
coil 7401 7500 4e2c2c39b0e8bcf2
coil 7501 7600 43a849ed470f1695
coil 7601 7700 c72ec78ed7179587
coil 7701 7800 a11a1e8306171cd6
coil 7801 7900 2c6f48221cb561c1
coil 7901 8000 965c841a77ba60a3
coil 8001 8100 cb4eafbba0e52220
coil 8101 8200 26aec6b48fb954e5
coil 8201 8300 886a80d0c3458f59
coil 8301 8400 581f9bf3e0326f3c
coil 8401 8500 21dfb28aa8f4864e
coil 8501 8600 dd5aeb6f0641af9d
coil 8601 8700 710053cd51471856
coil 8701 8800 a41f4f2a364297a5
coil 8801 8900 a024603f9f60d7f5
coil 8901 9000 1e9d41738f4ab38e
coil 9001 9100 aadf53bcd21d1815
coil 9101 9200 37bd834bf080b13f
coil 9201 9300 0fb4a13ed1b77441
coil 9301 9400 239191c97a853a4e
coil 9401 9500 d25724bfd6ded7c3
coil 9501 9600 4751549c94ddb5ce
coil 9601 9700 b216bf78e7d8bb38
coil 9701 9800 3ffdb24e7fbe9764
coil 9801 9900 3a43fcf52a9a8e81
coil 9901 9999 6575b53db73297ee
dynamo 1 100 41e6dca30705701f
dynamo 101 200 777042877accd830
dynamo 201 300 1a4a17772df8dacb
dynamo 301 400 b5ed9e61655b6365
dynamo 401 500 69cf3ba19359d9aa
dynamo 501 600 4782d25c95c01066
dynamo 601 700 9031370db86a66e9
dynamo 701 800 e312541ec8b1c55a
dynamo 801 900 4e2abd9004ba7051
dynamo 901 1000 892c7bed1dc98ed0
dynamo 1001 1100 da64cbeef14b0545
dynamo 1101 1200 41daf21a689c4d86
dynamo 1201 1300 b0ebf1107b37bb2b
dynamo 1301 1400 8c1bda941088a77f
dynamo 1401 1500 8508dd1058d81e01
dynamo 1501 1600 fec6e75e62401884
dynamo 1601 1700 6243bbad63b19fe0
dynamo 1701 1800 f88c8f0204692212
dynamo 1801 1900 df1a284a6f66b037
dynamo 1901 2000 4b82ce7829d569cd
dynamo 2001 2100 7fe372e1fb04da01
dynamo 2101 2200 c1d2ad1885fba807
dynamo 2201 2300 6b215496af259886
dynamo 2301 2400 62e7b14f7bc04d05
dynamo 2401 2500 2bb6c49a4946ff54
dynamo 2501 2600 8eb191f98dc72963
dynamo 2601 2700 44dda73cebc62ad8
dynamo 2701 2800 2a4a6ca3fecee7c8
dynamo 2801 2900 2593ca42e72e0646
dynamo 2901 3000 f0df6ad928e17544
dynamo 3001 3100 1f2189dea2ef9d28
dynamo 3101 3200 a4632200885fad83
dynamo 3201 3300 6a76d8a9f756a10f
dynamo 3301 3400 cfaa66acbf91e276
dynamo 3401 3500 f8ef9655813d4740
dynamo 3501 3600 6ea26588f464ec7a
dynamo 3601 3700 7be2b858bc296013
dynamo 3701 3800 e988f73ff4e49139
dynamo 3801 3900 d7a0221407f9a95b
dynamo 3901 4000 9e266be0b32cda7f
dynamo 4001 4100 299dc5eea779677a
dynamo 4101 4200 e5a7440930b75e48
dynamo 4201 4300 abcffc8c7fbcf94a
dynamo 4301 4400 12640c3a1a9d97e8
dynamo 4401 4500 42a83196a8848d16
dynamo 4501 4600 d24f2ce6bfe80f7a
dynamo 4601 4700 b9fd0c9266dc9a86
dynamo 4701 4800 4030fbbf25bb835f
dynamo 4801 4900 ee9d98154397c5db
dynamo 4901 5000 134cc1aa2f5e1e2e
dynamo 5001 5100 6af9ac27155e4834
dynamo 5101 5200 f3ce0c9f977c6a44
dynamo 5201 5300 b4505d6fa8f8978b
dynamo 5301 5400 7b32489f4002ea79
dynamo 5401 5500 a01f43bd66f4cbc8
dynamo 5501 5600 61fc0c6a77cc200f
dynamo 5601 5700 71a673b40cdb7cce
dynamo 5701 5800 2baabec11ed3b123
dynamo 5801 5900 c41c629d5c5a4bed
dynamo 5901 6000 1bb80c211210b6a2
dynamo 6001 6100 d26fbf729d4a0932
dynamo 6101 6200 93e98c9246113246
dynamo 6201 6300 efa8c827114b3f71
dynamo 6301 6400 9e6a553f2c760d7e
dynamo 6401 6500 b90dafde9b1041c9
dynamo 6501 6600 c356ac03c3e2e726
dynamo 6601 6700 44fad6e7d55d7359
dynamo 6701 6800 d28d3bce36709d1f
dynamo 6801 6900 78a066de657cc832
dynamo 6901 7000 996ababd39fb3c9f
dynamo 7001 7100 38f3498e77e0bcf5
dynamo 7101 7200 21322694e4054ac1
dynamo 7201 7300 9592ce9bac44b268
dynamo 7301 7400 8178358cafa8d8fc
dynamo 7401 7500 4aeb2017660a6968
dynamo 7501 7600 ef75ea09acbb95ca
dynamo 7601 7700 43eccd871919f7e3
dynamo 7701 7800 42692ea688232a5b
dynamo 7801 7900 ff954f51f9bc5b07
dynamo 7901 8000 b326d3b365c0505e
dynamo 8001 8100 33e0935e97fd92ab
dynamo 8101 8200 c4d3f06e621275aa
dynamo 8201 8300 121854accba10bc5
dynamo 8301 8400 30f1fd7e3a349774
dynamo 8401 8500 c60c620cad13f9bc
dynamo 8501 8600 26580662d97c704f
dynamo 8601 8700 b62fbddd71e433f2
dynamo 8701 8800 0e5d555f399e9d3a
dynamo 8801 8900 d1e6d78d7f2f7dc5
dynamo 8901 9000 17d6937cff846733
dynamo 9001 9100 0bbdf5f5ccc1d496
dynamo 9101 9200 6f907e2a09810813
dynamo 9201 9300 25847b08a1fdfece
dynamo 9301 9400 6a717180308c168a
dynamo 9401 9500 0a0911664d22c41d
dynamo 9501 9600 01986e746db6c84c
dynamo 9601 9700 748bdd40308eb3f1
dynamo 9701 9800 a295118b9af22e41
dynamo 9801 9900 52a12108d0e64e94
dynamo 9901 9999 a2ad89a05d22c457
turbine 1 100 39e2329e4532cd6e
turbine 101 200 ea1a05c3af46efa1
turbine 201 300 a6525b97fe0eebb3
turbine 301 400 93d167c8039ea97d
turbine 401 500 302b1f64c0566413
turbine 501 600 10fe4330d6de5a84
turbine 601 700 9097377a3330753d
turbine 701 800 3be522b7585d9382
turbine 801 900 9316d07da99a6cf0
turbine 901 1000 da4f4a1b30f86dfd
turbine 1001 1100 6bcd835ed30bdaf8
turbine 1101 1200 07eeaecb56f3f436
turbine 1201 1300 dcb48e4efd8b4529
turbine 1301 1400 b0259d9b290c6314
turbine 1401 1500 7c3fd5a96584df46
turbine 1501 1600 4c7831e76fc58980
turbine 1601 1700 af4c83e05b81df73
turbine 1701 1800 cebae0ba4f7c2c3c
turbine 1801 1900 1e6b03cadb7908f2
turbine 1901 2000 fb441204a4e3f336
turbine 2001 2100 b3ac9d3706fbbd2f
turbine 2101 2200 337318b8fa64d686
turbine 2201 2300 67aa414037fdf0cf
turbine 2301 2400 c6b35aef2e1f24e4
turbine 2401 2500 8d4cb5caa8e5d016
turbine 2501 2600 c8ff46ff06e75c82
turbine 2601 2700 64af2dfce420f9b7
turbine 2701 2800 7b89f6db77c39fc0
turbine 2801 2900 447417458585fc4d
turbine 2901 3000 b8d98c0190095044
turbine 3001 3100 c9be973c7aa5e991
turbine 3101 3200 dfffafae224b2c6a
turbine 3201 3300 20c4cdc58bfe8eb1
turbine 3301 3400 c0f3e1028d7be8d7
turbine 3401 3500 b9deb14d37feb5c0
turbine 3501 3600 81d70fed3df0b2ec
turbine 3601 3700 26922708695a6481
turbine 3701 3800 704c03ef8736786c
turbine 3801 3900 1926a91659252df8
turbine 3901 4000 7174d2b4f25cacff
turbine 4001 4100 3c13845460015a40
turbine 4101 4200 3ce4eb4480edd3b9
turbine 4201 4300 31b4c8675c5197ee
turbine 4301 4400 e67ea643d3d17476
turbine 4401 4500 96fd7c30d2f50747
turbine 4501 4600 79d7869c99e3648e
turbine 4601 4700 3ca908c9a61949c8
turbine 4701 4800 04dad261fa6e5b6d
turbine 4801 4900 6df580f86fbcecf9
turbine 4901 5000 b76bce0dd1636293
turbine 5001 5100 01a499c4459a7a6e
turbine 5101 5200 439f4d1cd348a2e0
turbine 5201 5300 d234a464351be324
turbine 5301 5400 e1ecb82d1a9d7f59
turbine 5401 5500 01d6f1ef84507925
turbine 5501 5600 2cb33cbdea67a555
turbine 5601 5700 975e047e27592c1e
turbine 5701 5800 003ce3ef084c67cd
turbine 5801 5900 17aba54a0327a56e
turbine 5901 6000 d025547642d3b1f3
turbine 6001 6100 227f388ce502961b
turbine 6101 6200 d80d852e3641bf28
turbine 6201 6300 dc3005736dc31e0d
turbine 6301 6400 163cdbee197c2951
turbine 6401 6500 58088649b3548d14
turbine 6501 6600 51bf24f062ca1cc0
turbine 6601 6700 3af8797b4b698999
turbine 6701 6800 13fbf97c3ea10a56
turbine 6801 6900 f3d785793edf2c03
turbine 6901 7000 cc88d959bd2eb3ef
turbine 7001 7100 2acce2d8307967c3
turbine 7101 7200 f2f37f266c61ace8
turbine 7201 7300 b5a451c3c5d63b37
turbine 7301 7400 a9ca86c326f03995
turbine 7401 7500 d9a0760483cd6cbe
turbine 7501 7600 1ecd0fd486ddbf8a
turbine 7601 7700 d5962c102e538e00
turbine 7701 7800 19ae6b280ce8bd51
turbine 7801 7900 55a906992bfd1deb
turbine 7901 8000 f4cf45f0856ec3c6
turbine 8001 8100 c9d55b523cbc629c
turbine 8101 8200 087e86258978ada4
turbine 8201 8300 b7cad42a8ca6ab08
turbine 8301 8400 b16fb3cb5b4217b9
turbine 8401 8500 36559a178139b795
turbine 8501 8600 8ffb1126d6ddd263
turbine 8601 8700 fc365eee0a397614
turbine 8701 8800 412186befc8e3419
turbine 8801 8900 fa33ba2f16410317
turbine 8901 9000 505593fd800435e1
turbine 9001 9100 934b8ef5c87ae8de
turbine 9101 9200 50542cbbdd89cfc1
turbine 9201 9300 ebd65489bdaf6a65
turbine 9301 9400 475bd2827b959ebe
turbine 9401 9500 7ee200b6aa161735
turbine 9501 9600 d329c8dc5f677fdc
turbine 9601 9700 eed1a2c8852e78df
turbine 9701 9800 4e3601e421238e14
turbine 9801 9900 f6092ad6ab9c6911
turbine 9901 9999 f70fa9a9a62e4a8d
