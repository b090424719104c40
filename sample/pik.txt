Pik bilong Ani

Em Ani. Ani i gat wanpela pik. Nem bilong pik em Kina.

Ani i pulim pik. Pik i no kam. Mama i pulim pik. Pik i no kam. Papa i pulim pik.
Pik i no kam.

Nau Ani i kisim kaukau. Ani i tok, “Kina, yu kam. Kam na kaikai!” Pik i ran i kam.
Mama na papa i lap.
