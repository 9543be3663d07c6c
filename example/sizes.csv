path,width,height
Acme Woods/Oak_COL_VAR1_1K.png,1024,1024
Acme Woods/Oak_COL_VAR2_1K.png,1024,1024
Acme Woods/Oak_GLOSS_1K.png,1024,1024
Acme Woods/Oak_NRM_1K.png,1024,1024
Bots/RoughMetal_BaseColor_1023.png,1024,1024
Bots/RoughMetal_BaseColor_1024.png,1024,1024
Bots/RoughMetal_NormalDX_1023.png,1024,1024
Bots/RoughMetal_NormalDX_1024.png,1024,1024
Bots/RoughMetal_Rough_1023.png,1024,1024
Rocks/Slate_D_512.png,512,512
Rocks/Slate_D_1024.png,1024,1024
Rocks/Slate_N_512.png,512,512
Rocks/Slate_N_1024.png,1024,1024
Rocks/Slate_S_1024.png,1024,1024
