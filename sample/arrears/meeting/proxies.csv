unit,holder,signed_by,signed,revoked
