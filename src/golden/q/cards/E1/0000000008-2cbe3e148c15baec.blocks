M—ñÊÌÐa