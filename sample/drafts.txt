Lesson 1:
Mama na papa. Ani na mama. Mi na papa.

Lesson 2:
Em Ani. Em mama. Mama i no man.

Lesson 3:
Ani i lap long papa. Papa i lap long mama. Ol i lap!

Lesson 3:
Mama i kam. Em i gat lam.
