reel,part,quantity,bank,slot
R1001,RC0603FR-0710KL,4200,A,1
R1002,GRM188R71H104KA93D,1800,A,2
R1003,RC0603FR-074K7L,3100,A,3
R1004,LTST-C190KGKT,950,A,5
R1005,BSS138LT1G,2600,B,1
R1006,STM32G031K8T6TR,480,B,2
R1007,AP2112K-3.3TRG1,700,B,4
R2001,RC0603FR-071KL,5000,,
R2002,RC0603FR-071KL,620,,
R2003,RC0603FR-07100KL,5000,,
R2004,GRM188R61A106KE69D,4000,,
R2005,GRM188R71H103KA01D,4000,,
R2006,GRM188R71H104KA93D,4000,,
R2007,TLV75533PDBVR,3000,,
