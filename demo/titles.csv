title,volumes,issues
Coastal Botany,v.1-3,no.1-12
Coastal Botany,v.4-5,no.1-4
Mill History Leaflets,,no.1-60
