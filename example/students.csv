id,name
S1,Ada Novak
S2,Ben Okafor
S3,Chloe Tan
S4,Dev Patel
