Mi na papa

Mi na papa i pul long kanu. Papa i lukim pis. Em i kisim pis.

Mama i kukim pis. Mi na mama i kaikai. Em nau!
