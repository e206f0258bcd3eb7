bank,slot,part,per_board
A,1,RC0603FR-0710KL,6
A,2,GRM188R71H104KA93D,9
A,3,RC0603FR-071KL,4
A,4,GRM188R61A106KE69D,2
A,6,BSS138LT1G,2
B,2,STM32G031K8T6TR,1
B,4,TLV75533PDBVR,1
